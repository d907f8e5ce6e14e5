#!/bin/sh
# Seats a few thousand items in each way that the benchmark can spread them, and long vectors too.
set -e
mkdir -p tmp
stet build bench/main.stet -o tmp/bench
for spread in even clumps twins outlier; do
  tmp/bench 48 3 $spread
done

tmp/bench 32 256 clumps
