#!/bin/sh
# Runs each example in README.md in a new project, and checks that it prints what's shown after it.
set -e
package=$PWD
scratch=$(mktemp -d)
trap 'rm -rf "$scratch"' EXIT

# Prints the README's Nth block of code in a language.
block() {
  awk -v start="\`\`\`$1" -v wanted="$2" '
    /^```/ { inside = ($0 == start && ++seen == wanted); next }
    inside
  ' "$package/README.md"
}

cd "$scratch"
stet new caller tool empty > /dev/null
cd caller
stet add "$package" me/lookalikes > /dev/null

for example in $(seq "$(grep -c '^```stet' "$package/README.md")"); do
  block stet "$example" > src/main.stet
  block text "$example" > ../shown
  if grep -q seats.json src/main.stet; then stet needs --fix; fi
  stet run > ../printed
  diff ../shown ../printed
done
