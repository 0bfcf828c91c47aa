#!/bin/sh
# Runs four million bits through each rate in an optimized build. The .tests files run vector code a
# lane at a time, and only the scripts here use the processor's own instructions.
set -e
mkdir -p tmp
stet build examples/speed.stet --quiet -o tmp/full_size
tmp/full_size
