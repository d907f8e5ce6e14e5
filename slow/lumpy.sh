#!/bin/sh
# Times lists of 10,000 items with many copies or a long tail against even ones, and checks that
# speed hasn't cost them their smoothness. The totals are those of an auction in which every item
# bids in every sale. Run it from the project's top. It takes a few minutes.
set -e
mkdir -p tmp
stet build checks/lumpy.stet -o tmp/lumpy
tmp/lumpy 100 blank_icons 1 7320.2
tmp/lumpy 100 half_white 1 960.0
tmp/lumpy 100 half_white 3 908
tmp/lumpy 100 half_white 5 918
tmp/lumpy 100 sounds 1 1024.8
tmp/lumpy 100 sounds 2 994.0
tmp/lumpy 100 sounds 3 981.6
tmp/lumpy 100 sounds 4 965.8
tmp/lumpy 100 skewed 1 1304694
tmp/lumpy 100 skewed 2 1275125
tmp/lumpy 100 skewed 3 1735152
tmp/lumpy 100 skewed 4 1323221
