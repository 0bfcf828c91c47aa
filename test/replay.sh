#!/bin/sh
# Runs the whole replay with each version of the vector code. The expected line depends on just
# which reports are lost, so tuning mustn't change it.
set -e
mkdir -p tmp
for option in "" --no-avx512; do
  stet build examples/replay.stet --quiet $option -o tmp/replay
  test "$(tmp/replay)" = "Lost 12390 of 400010, digest ca120064"
done
