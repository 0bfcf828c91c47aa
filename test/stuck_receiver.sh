#!/bin/sh
# Checks that a stuck receiver is refused, up to 50 MB. slow/stuck_receiver.sh goes on to 3 GB.
set -e
mkdir -p tmp
stet build test_programs/stuck_receiver.stet --quiet -o tmp/stuck_receiver
tmp/stuck_receiver 50000000
