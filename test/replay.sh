#!/bin/sh
# Runs the whole replay with each version of the vector code. The expected line is what the package
# printed before it was tuned, and depends on just which reports are lost.
set -e
mkdir -p tmp
for option in "" --no-avx512; do
  stet build examples/replay.stet --quiet $option -o tmp/replay
  test "$(tmp/replay)" = "Lost 12404 of 400010, digest f9c047e9"
done
