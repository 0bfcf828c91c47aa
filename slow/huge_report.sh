#!/bin/sh
# Decodes a report of 400 MB. It isn't in the gate because it takes 5 GB of memory.
set -e
mkdir -p tmp
stet build test_programs/huge_report.stet --quiet -o tmp/huge_report
tmp/huge_report
