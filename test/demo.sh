#!/bin/sh
# Builds the demo, and checks the picture that it draws on each shape of grid.
set -e
mkdir -p tmp
stet build demo/main.stet -o tmp/demo
for shape in square hexagonal; do
  picture=tmp/demo-$shape.svg
  tmp/demo $shape > $picture
  test "$(grep -c '<polygon' $picture)" = 300
  test "$(grep -o "<polygon points='[^']*'" $picture | sort -u | wc -l)" -eq 300
  test "$(grep -c '<polyline' $picture)" = 25
  grep -q "<polygon points='20.0,2[0-9.]* [^']*' fill='#ffffff'" $picture # White is pinned at the top left.
  tmp/demo $shape | cmp - $picture
done

status=0
tmp/demo round 2> /dev/null || status=$?
test $status = 2
