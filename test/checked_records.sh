#!/bin/sh
# Tries every dropout on reports whose records have their own checksums, in an optimized build.
set -e
mkdir -p tmp
stet build test_programs/checked_records.stet --quiet -o tmp/checked_records
tmp/checked_records
