#!/bin/sh
# README.md's examples print what it shows.
set -eu
. "$(dirname "$0")/common.sh"

awk -f "$examples/tremor.awk" > in
highpass() {
  "$PROGRAM" -o out --stretch 100000 --tolerance 1 "$@" awk -f "$examples/highpass.awk" > list
}

seams='714,000 samples, 1 gap, 6 seams accepted (longest run-up 40000), 0 unsettled'
expect_exit 0 highpass -i in
expect_file list 'gap 450000 455999\n'
expect_message "$seams"

expect_exit 1 highpass -i in --max-run-up 20000
grep -qx 'unsettled 100000 difference 3 run-up 20000' list

# Without --mirror, each start jumps to the sensor's offset of 50,000.
cat in | expect_exit 0 highpass --mirror
expect_file list 'gap 450000 455999\n'
expect_message "$seams; 2 starts accepted (longest run-up 80000), 0 unsettled"
awk '$2 > 1200 || $2 < -1200 { exit 1 }' out
