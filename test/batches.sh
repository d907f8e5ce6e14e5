#!/bin/sh
# Adds up to 1,250 newcomers at once, which have to come out about as smooth as arranging around pins.
set -e
mkdir -p tmp
stet build checks/batches.stet -o tmp/batches
tmp/batches
