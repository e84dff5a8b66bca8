#!/bin/sh
# Runs real filters with --repeats, on short recordings and on day files that take many reads.
set -eu
. "$(dirname "$0")/common.sh"

expect_run 0 '98 5\n99 6\n100 7\n# next day\n98 5\n99 6\n100 7\n101 8\n' '' --repeats 3 cat
expect_message_has '; 3 repeats skipped'
expect_run 2 '97 4\n98 5\n99 6\n100 7\n99 6\n98 5\n97 4\n101 8\n' '' --repeats 3 cat
expect_message_has 'line 7 '

# This filter fails unless it's fed just the first value for each position.
expect_run 0 '-1 10\n0 20\n0 21\n1 30\n0 22\n1 31\n2 40\n2 41\n' '' \
  --repeats 2 awk '{ fed = fed " " $1; print } END { exit fed != " 10 20 30 40" }'
expect_message_has '; 4 repeats skipped'

expect_run 0 '1 10\n2 20\n3 30\n2 20\n6 60\n7 70\n6 60\n' 'gap 4 5\n' --repeats 2 cat
expect_message_has '; 2 repeats skipped'
expect_run 1 '1 1\n2 10\n1 2\n2 20\n3 100\n3 200\n' 'unsettled-start 1 difference 11 run-up 4\n' \
  --repeats 1000 --mirror --run-up 4 --max-run-up 4 awk '{ s += $1; print s }'
expect_message_has '1 unsettled; 3 repeats skipped'
expect_run 2 '1 10\n2 20\n2 2' '' --repeats 5 cat
expect_message_has 'no line feed'
expect_run 2 '1 10\n2 20\n2 20\n3 30\n' '' --repeats 0 cat
expect_message_has 'line 3 '

# A step back into a gap repeats nothing.
rm out
expect_run 2 '1 10\n2 20\n6 60\n4 40\n7 70\n' '' --repeats 3 cat
expect_message_has 'no earlier line has it'
[ ! -e out ]

# Prints the positions from $1 to $2, with the value $3. Each line has 16 bytes.
lines() { seq -f "%13.0f $3" "$1" "$2"; }

# The first midnight comes just where a read ends, and the second's repeats straddle two reads.
lines 1 524288 1 > monday
lines 524289 1048000 2 > tuesday
lines 1048001 1500000 3 > wednesday
cat monday tuesday wednesday | sed 's/^ *//' > whole
{ cat monday; lines 523877 524288 9; cat tuesday; lines 1047589 1048000 9; cat wednesday; } > days
for reading in '"$PROGRAM" -i days' 'cat days | "$PROGRAM"'; do
  expect_exit 0 eval "$reading -o out --repeats 412 cat" > list
  cmp whole out
  expect_file list ''
  grep -qx 'seamless: 1,500,000 samples, 0 gaps, 2 seams .*; 824 repeats skipped' err
done

expect_exit 2 "$PROGRAM" -i days -o out --repeats 411 cat
expect_message "line 524289 of the recording: the position isn't after the one before it"

# A whole recording is repeated, long after its first values were dropped.
cat whole days | expect_exit 0 "$PROGRAM" -o out --repeats 1000000000000000000 --stretch 50000 cat
cmp whole out
expect_message_has '; 1,500,824 repeats skipped'

# A sample that comes that late isn't taken for a repeat.
{ sed 7d whole; cat days; } | expect_exit 2 "$PROGRAM" -o out --repeats 1500000 cat > list
grep -qx 'seamless: line 1500006 of the recording: .*, and no earlier line has it' err
cmp whole out
