#!/bin/sh
# Runs four million bits through each rate in an optimized build. The other tests run vector code a
# lane at a time, so this is the one that uses the processor's own instructions.
set -e
mkdir -p tmp
stet build examples/speed.stet --quiet -o tmp/full_size
tmp/full_size
