#!/bin/sh
# Checks the noise's estimates on every draw, which takes about two minutes. Run it from the
# project's top after a change to link/ziggurat.stet, or to Stet's version.
set -e
mkdir -p tmp
stet build test_programs/every_draw.stet --quiet -o tmp/every_draw
tmp/every_draw
