#!/bin/sh
# Checks that a stuck receiver is refused, up to 3 GB, which takes a few minutes. Run it from the
# project's top after a change to the checksum.
set -e
mkdir -p tmp
stet build test_programs/stuck_receiver.stet --quiet -o tmp/stuck_receiver_slow
tmp/stuck_receiver_slow 3000000000
