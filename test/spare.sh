#!/bin/sh
# Checks that identical items are grouped, however many cells are spare.
set -e
mkdir -p tmp
stet build bench/spare.stet -o tmp/spare
tmp/spare
