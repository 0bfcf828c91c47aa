#!/bin/sh
# Checks that the chosen rate gets long reports through, which takes an optimized build.
set -e
mkdir -p tmp
stet build test_programs/long_logs.stet --quiet -o tmp/long_logs
tmp/long_logs
