#!/bin/sh
# Arranges, packs and updates galleries of up to 10,000 items, and some with long vectors.
set -e
mkdir -p tmp
stet build checks/large.stet -o tmp/large
tmp/large
