#!/bin/sh
# Runs real filters with --mirror, on recordings that are short enough to work out by hand.
set -eu
. "$(dirname "$0")/common.sh"

# A running total never settles, in parts of three, one and two samples.
expect_run 1 '1 1\n2 10\n3 100\n7 5000\n9 20\n10 300\n' \
  'unsettled-start 1 difference 11 run-up 4\ngap 4 6
unsettled-start 7 difference 10000 run-up 4\ngap 8 8
unsettled-start 9 difference 320 run-up 4\n' \
  --mirror --run-up 4 --max-run-up 4 awk '{ s += $1; print s }'
expect_file out '1 122\n2 132\n3 232\n7 25000\n9 660\n10 960\n'

# This filter fails unless it's fed just the right samples.
feeds='4 5 4 3 2 1 2 3 4 5 4|3 2 1 2 3|3 2 1 2 3 4 5 4 3|9 8 9 8 9 8 9 8 9|8 9 8 9 8'
expect_run 0 '1 1\n2 2\n3 3\n4 4\n5 5\n8 8\n9 9\n' 'gap 6 7\n' \
  --mirror --stretch 3 --overlap 1 --run-up 5 --look-ahead 2 \
  awk '{ fed = fed " " $1; print } END { exit fed !~ /^ ('"$feeds"')$/ }'
expect_message_has '; 2 starts accepted (longest run-up 5), 0 unsettled'
cmp in out

# A sum of four samples settles once the check run has a run-up of three.
sum_of_four='{ print $1 + a + b + c; c = b; b = a; a = $1 }'
rising='1 100\n2 101\n3 103\n4 106\n5 110\n'
expect_run 0 "$rising" '' --mirror --run-up 1 --max-run-up 6 awk "$sum_of_four"
expect_message_has '; 1 start accepted (longest run-up 6), 0 unsettled'

# The seams near a start have their whole run-ups.
mv out uncut
expect_run 0 "$rising" '' --mirror --stretch 1 --overlap 1 --run-up 6 --max-run-up 6 awk "$sum_of_four"
expect_message_has '4 seams accepted (longest run-up 6), 0 unsettled; 1 start accepted'
cmp uncut out

# A difference of just the tolerance is accepted, and one more is flagged.
expect_run 1 '1 100\n2 107\n3 108\n4 106\n5 110\n11 100\n12 107\n13 108\n14 105\n15 110\n' \
  'unsettled-start 1 difference 106 run-up 5\ngap 6 10\n' \
  --mirror --run-up 1 --max-run-up 5 --tolerance 105 awk "$sum_of_four"

# A seam near a start is only flagged at the longest run-up.
expect_run 1 '-2 10\n-1 20\n0 30\n1 40\n2 50\n' \
  'unsettled-start -2 difference 4 run-up 7\nunsettled 1 difference 3 run-up 7\n' \
  --mirror --stretch 3 --overlap 1 --run-up 2 --max-run-up 7 awk '{ print NR }'

# Only the check run fails.
expect_run 3 '1 10\n2 20\n3 30\n' '' --mirror --overlap 1 --run-up 4 awk '{ print } END { exit NR == 3 }'
expect_message_has 'the filter failed on samples 1 to 1 and 2 mirrored'

expect_run 2 '1 10\n2 20\n' '' --mirror --max-run-up 10000001 cat
expect_message_has '--max-run-up'

# The longest lengths work at the farthest positions.
expect_run 0 '-999999999999999999 1\n-999999999999999998 2\n999999999999999999 3\n' \
  'gap -999999999999999997 999999999999999998\n' \
  --mirror --run-up 10000000 --max-run-up 10000000 --look-ahead 10000000 \
  --stretch 1000000000000000000 --overlap 1000000000000000000 cat
cmp in out
