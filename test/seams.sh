#!/bin/sh
# Runs real filters on recordings that are short enough to work out each seam by hand.
set -eu
. "$(dirname "$0")/common.sh"

# A filter that prints the next sample only settles with a look-ahead.
recording='1 10\n2 20\n3 30\n4 40\n5 50\n6 60\n'
next_sample='NR > 1 { print } END { print 0 }'
expect_run 1 "$recording" 'unsettled 4 difference 50 run-up 2\n' \
  --stretch 3 --overlap 1 --run-up 1 --max-run-up 2 awk "$next_sample"
expect_run 0 "$recording" '' \
  --stretch 3 --overlap 1 --run-up 1 --max-run-up 2 --look-ahead 1 awk "$next_sample"
expect_message_has '(longest run-up 1)'
expect_file out '1 20\n2 30\n3 40\n4 50\n5 60\n6 0\n'

# A result can be filtered again.
expect_exit 0 "$PROGRAM" -i out -o again \
  awk '{ fed = fed " " $1; print } END { exit fed != " 20 30 40 50 60 0" }' > list
expect_file list ''
cmp out again

# The largest and the smallest value are further apart than any tolerance.
expect_run 1 '1 0\n2 0\n3 0\n' 'unsettled 3 difference 18446744073709551615 run-up 1\n' \
  --stretch 2 --overlap 1 --max-run-up 1 --tolerance 9223372036854775807 \
  awk '{ print (NR == 3 ? "9223372036854775807" : "-9223372036854775808") }'
