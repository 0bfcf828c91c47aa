#!/bin/sh
# Checks the noise's estimates on 42 million draws. slow/every_draw.sh tries them all.
set -e
mkdir -p tmp
stet build test_programs/every_draw.stet --quiet -o tmp/many_draws
tmp/many_draws 101
