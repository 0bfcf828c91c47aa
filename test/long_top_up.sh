#!/bin/sh
# Tops up four million bits at each rate, in an optimized build.
set -e
mkdir -p tmp
stet build test_programs/long_top_up.stet --quiet -o tmp/long_top_up
tmp/long_top_up
