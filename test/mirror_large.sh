#!/bin/sh
# Runs --mirror on recordings that come through a pipe, and compares the results with those of one
# process for each part, which is fed mirrored samples by other tools.
set -eu
. "$(dirname "$0")/common.sh"

write_numbered_recording

# Takes the program's arguments, and compares its result with the values on standard input.
expect_values() {
  paste -d ' ' positions - > expected
  cat in | expect_exit 0 "$PROGRAM" -o out --mirror "$@" > list
  cmp expected out
}

# A delay shows the mirrored run-up, which comes from far beyond the first stretch and the first read.
{ seq 700000 -1 1; seq 0 999999; seq 2400001 -1 1700002; seq 1700001 1899999; } |
  expect_values --stretch 200000 --run-up 700000 --max-run-up 1400000 \
    sh -c '{ seq -700000 -1; cat; } | head -n -700000'
expect_file list 'gap 1700000 1700000\n'
expect_message_has '(longest run-up 700000), 0 unsettled; 2 starts accepted (longest run-up 1400000)'

# An advance shows the mirrored look-ahead, which comes from far before the longest run-up.
{ seq 700000 1699999; seq 1699998 -1 999999; seq 2400001 2599999; seq 2599998 -1 1899999; } |
  expect_values -j 1 --stretch 200000 --max-run-up 1 --look-ahead 700000 \
    sh -c 'tail -n +700001; seq 700000'
