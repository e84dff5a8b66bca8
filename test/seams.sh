#!/bin/sh
# Runs real filters on recordings that are short enough to work out each seam by hand.
set -eu

# A filter that prints the next sample only settles with a look-ahead.
printf '1 10\n2 20\n3 30\n4 40\n5 50\n6 60\n' > in
next_sample() {
  "$PROGRAM" -o out --stretch 3 --overlap 1 --run-up 1 --max-run-up 2 "$@" \
    awk 'NR > 1 { print } END { print 0 }' < in
}

code=0
next_sample > list || code=$?
[ "$code" = 1 ]
echo 'unsettled 4 difference 50 run-up 2' | diff - list

next_sample --look-ahead 1 > list 2> err
[ ! -s list ]
grep -qF '(longest run-up 1)' err
printf '1 20\n2 30\n3 40\n4 50\n5 60\n6 0\n' | diff - out

# A result can be filtered again.
"$PROGRAM" -i out -o again awk '{ fed = fed " " $1; print } END { exit fed != " 20 30 40 50 60 0" }' > list
[ ! -s list ]
cmp out again

# The largest and the smallest value are further apart than any tolerance.
printf '1 0\n2 0\n3 0\n' > in
code=0
"$PROGRAM" -o out --stretch 2 --overlap 1 --max-run-up 1 --tolerance 9223372036854775807 \
  awk '{ print (NR == 3 ? "9223372036854775807" : "-9223372036854775808") }' < in > list || code=$?
[ "$code" = 1 ]
echo 'unsettled 3 difference 18446744073709551615 run-up 1' | diff - list
