#!/bin/sh
# Updates a gallery of 9,999 colors, which has to take under a fifth of the time that arranging did.
set -e
mkdir -p tmp
stet build bench/update.stet -o tmp/update
tmp/update 100
