#!/bin/sh
# Runs real filters with --repeats, on short recordings and on day files that take many reads.
set -eu

# Takes the exit code, the recording, the list and some words of the message, and then the arguments.
check() {
  expected_code=$1
  printf %b "$2" > in
  printf %b "$3" > expected
  message=$4
  shift 4
  code=0
  "$PROGRAM" -o out "$@" < in > list 2> err || code=$?
  if [ "$code" != "$expected_code" ] || ! diff expected list || ! grep -qF "$message" err; then
    echo "$*: exit code $code: $(cat err)"
    exit 1
  fi
}

check 0 '98 5\n99 6\n100 7\n# next day\n98 5\n99 6\n100 7\n101 8\n' '' '; 3 repeats skipped' \
  --repeats 3 cat
check 2 '97 4\n98 5\n99 6\n100 7\n99 6\n98 5\n97 4\n101 8\n' '' 'line 7 ' --repeats 3 cat

# This filter fails unless it's fed just the first value for each position.
check 0 '-1 10\n0 20\n0 21\n1 30\n0 22\n1 31\n2 40\n2 41\n' '' '; 4 repeats skipped' \
  --repeats 2 awk '{ fed = fed " " $1; print } END { exit fed != " 10 20 30 40" }'

check 0 '1 10\n2 20\n3 30\n2 20\n6 60\n7 70\n6 60\n' 'gap 4 5\n' '; 2 repeats skipped' --repeats 2 cat
check 1 '1 1\n2 10\n1 2\n2 20\n3 100\n3 200\n' 'unsettled-start 1 difference 11 run-up 4\n' \
  '1 unsettled; 3 repeats skipped' \
  --repeats 1000 --mirror --run-up 4 --max-run-up 4 awk '{ s += $1; print s }'
check 2 '1 10\n2 20\n2 2' '' 'no line feed' --repeats 5 cat
check 2 '1 10\n2 20\n2 20\n3 30\n' '' 'line 3 ' --repeats 0 cat

# A step back into a gap repeats nothing.
rm out
check 2 '1 10\n2 20\n6 60\n4 40\n7 70\n' '' 'no earlier line has it' --repeats 3 cat
[ ! -e out ]

# Prints the positions from $1 to $2, with the value $3. Each line has 16 bytes.
lines() { seq -f "%13.0f $3" "$1" "$2"; }

# The first midnight comes just where a read ends, and the second's repeats straddle two reads.
lines 1 524288 1 > monday
lines 524289 1048000 2 > tuesday
lines 1048001 1500000 3 > wednesday
cat monday tuesday wednesday | sed 's/^ *//' > whole
{ cat monday; lines 523877 524288 9; cat tuesday; lines 1047589 1048000 9; cat wednesday; } > days
for reading in '"$PROGRAM" -i days' 'cat days | "$PROGRAM"'; do
  eval "$reading -o out --repeats 412 cat" > list 2> err
  cmp whole out
  [ ! -s list ]
  grep -qx 'seamless: 1,500,000 samples, 0 gaps, 2 seams .*; 824 repeats skipped' err
done

if "$PROGRAM" -i days -o out --repeats 411 cat 2> err; then exit 1; fi
echo "seamless: line 524289 of the recording: the position isn't after the one before it" | diff - err

# A whole recording is repeated, long after its first values were dropped.
cat whole days | "$PROGRAM" -o out --repeats 1000000000000000000 --stretch 50000 cat 2> err
cmp whole out
grep -qF '; 1,500,824 repeats skipped' err

# A sample that comes that late isn't taken for a repeat.
if { sed 7d whole; cat days; } | "$PROGRAM" -o out --repeats 1500000 cat > list 2> err; then exit 1; fi
grep -qx 'seamless: line 1500006 of the recording: .*, and no earlier line has it' err
cmp whole out
