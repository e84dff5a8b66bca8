#!/bin/sh
# README.md's example of --mirror.
set -eu
. "$(dirname "$0")/common.sh"

awk -f "$examples/tremor.awk" > in

# Without --mirror, each start jumps to the sensor's offset of 50,000.
cat in | expect_exit 0 "$PROGRAM" -o out --mirror --stretch 100000 --tolerance 1 \
  awk -f "$examples/highpass.awk" > list
expect_file list 'gap 450000 455999\n'
expect_message_has '(longest run-up 40000), 0 unsettled; 2 starts accepted (longest run-up 80000), 0 unsettled'
awk '$2 > 1200 || $2 < -1200 { exit 1 }' out
