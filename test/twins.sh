#!/bin/sh
# Compares identical items with nearly identical ones, on grids from half full to full.
set -e
mkdir -p tmp
stet build checks/twins.stet -o tmp/twins
tmp/twins
