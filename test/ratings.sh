#!/bin/sh
# Checks that thousands of identical items are grouped, on long grids, hexagons and packed.
set -e
mkdir -p tmp
stet build bench/ratings.stet -o tmp/ratings
tmp/ratings
