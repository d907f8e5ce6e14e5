#!/bin/sh
# Times lists of 3,600 items with many copies or a long tail against even ones. slow/lumpy.sh does
# the same with 10,000.
set -e
mkdir -p tmp
stet build checks/lumpy.stet -o tmp/lumpy
for lumps in blank_icons half_white sounds skewed; do
  tmp/lumpy 60 $lumps 1
done
