#!/bin/sh
# Checks that thousands of identical items are grouped, on long grids, hexagons and packed, and
# however many cells are spare.
set -e
mkdir -p tmp
stet build checks/ratings.stet -o tmp/ratings
tmp/ratings
