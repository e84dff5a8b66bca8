#!/bin/sh
# Recordings with two faults, at the real size of a read.
set -eu
. "$(dirname "$0")/common.sh"

expect_out_of_order() {
  expect_exit 2 "$PROGRAM" -i in -o out cat
  expect_message "line $1 of the recording: the position isn't after the one before it"
}

{ printf '1 5\n1 6\n'; printf '%0300000d\n' 7; } > in
expect_out_of_order 2

# Each line has 16 bytes, so the step back comes just after the first 256 KiB.
{ seq 1000000 1016383; echo 1000005; seq 1016384 1016393; } | sed 's/$/ 1000000/' > in
echo 'x y' >> in
expect_out_of_order 16385
