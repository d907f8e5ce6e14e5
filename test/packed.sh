#!/bin/sh
# Packs 7,500 colors on 100 by 100, removes a third of them, and closes the gaps.
set -e
mkdir -p tmp
stet build bench/packed.stet -o tmp/packed
tmp/packed 100
