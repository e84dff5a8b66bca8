#!/bin/sh
# Runs real filters with --mirror, on recordings that are short enough to work out by hand.
set -eu

# Takes the exit code, the recording and the list, and then the program's arguments.
check() {
  expected_code=$1
  printf %b "$2" > in
  printf %b "$3" > expected
  shift 3
  code=0
  "$PROGRAM" -o out --mirror "$@" < in > list 2> err || code=$?
  if [ "$code" != "$expected_code" ] || ! diff expected list; then
    echo "$*: exit code $code: $(cat err)"
    exit 1
  fi
}

# A running total never settles, in parts of three, one and two samples.
check 1 '1 1\n2 10\n3 100\n7 5000\n9 20\n10 300\n' \
  'unsettled-start 1 difference 11 run-up 4\ngap 4 6
unsettled-start 7 difference 10000 run-up 4\ngap 8 8
unsettled-start 9 difference 320 run-up 4\n' \
  --run-up 4 --max-run-up 4 awk '{ s += $1; print s }'
printf '1 122\n2 132\n3 232\n7 25000\n9 660\n10 960\n' | diff - out

# This filter fails unless it's fed just the right samples.
feeds='4 5 4 3 2 1 2 3 4 5 4|3 2 1 2 3|3 2 1 2 3 4 5 4 3|9 8 9 8 9 8 9 8 9|8 9 8 9 8'
check 0 '1 1\n2 2\n3 3\n4 4\n5 5\n8 8\n9 9\n' 'gap 6 7\n' \
  --stretch 3 --overlap 1 --run-up 5 --look-ahead 2 \
  awk '{ fed = fed " " $1; print } END { exit fed !~ /^ ('"$feeds"')$/ }'
grep -qF '; 2 starts accepted (longest run-up 5), 0 unsettled' err
cmp in out

# A sum of four samples settles once the check run has a run-up of three.
sum_of_four='{ print $1 + a + b + c; c = b; b = a; a = $1 }'
rising='1 100\n2 101\n3 103\n4 106\n5 110\n'
check 0 "$rising" '' --run-up 1 --max-run-up 6 awk "$sum_of_four"
grep -qF '; 1 start accepted (longest run-up 6), 0 unsettled' err

# The seams near a start have their whole run-ups.
mv out uncut
check 0 "$rising" '' --stretch 1 --overlap 1 --run-up 6 --max-run-up 6 awk "$sum_of_four"
grep -qF '4 seams accepted (longest run-up 6), 0 unsettled; 1 start accepted' err
cmp uncut out

# A difference of just the tolerance is accepted, and one more is flagged.
check 1 '1 100\n2 107\n3 108\n4 106\n5 110\n11 100\n12 107\n13 108\n14 105\n15 110\n' \
  'unsettled-start 1 difference 106 run-up 5\ngap 6 10\n' \
  --run-up 1 --max-run-up 5 --tolerance 105 awk "$sum_of_four"

# A seam near a start is only flagged at the longest run-up.
check 1 '-2 10\n-1 20\n0 30\n1 40\n2 50\n' \
  'unsettled-start -2 difference 4 run-up 7\nunsettled 1 difference 3 run-up 7\n' \
  --stretch 3 --overlap 1 --run-up 2 --max-run-up 7 awk '{ print NR }'

# Only the check run fails.
check 3 '1 10\n2 20\n3 30\n' '' --overlap 1 --run-up 4 awk '{ print } END { exit NR == 3 }'
grep -qF 'the filter failed on samples 1 to 1 and 2 mirrored' err

check 2 '1 10\n2 20\n' '' --max-run-up 10000001 cat
grep -qF -e '--max-run-up' err

# The longest lengths work at the farthest positions.
check 0 '-999999999999999999 1\n-999999999999999998 2\n999999999999999999 3\n' \
  'gap -999999999999999997 999999999999999998\n' \
  --run-up 10000000 --max-run-up 10000000 --look-ahead 10000000 \
  --stretch 1000000000000000000 --overlap 1000000000000000000 cat
cmp in out
