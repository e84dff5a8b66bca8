#!/bin/sh
# Recordings that take many reads, and stretches that are far larger than a pipe.
set -eu
. "$(dirname "$0")/common.sh"

seq 5000000 > positions
seq -2499999 2500000 | paste -d ' ' positions - | sed 1234567,1234569d > in

"$PROGRAM" -i in -o out cat > list
cmp in out
expect_file list 'gap 1234567 1234569\n'

# tac reads everything before it prints anything.
cat in | "$PROGRAM" -o out sh -c 'tac | tac' > list
cmp in out
expect_file list 'gap 1234567 1234569\n'

# Without its last digits, it's refused, from a file and from a pipe.
mv in whole
head -c -3 whole > in
for reading in '"$PROGRAM" -i in' 'cat in | "$PROGRAM"'; do
  expect_exit 2 eval "$reading -o out cat" > list
  expect_message 'line 4999997 of the recording: it has no line feed, so it may be cut short'
  cmp whole out
done

# Each line has 16 bytes, so a read of a power of two bytes ends just before the repeated position.
awk 'BEGIN { for (i = 0; i < 600000; i++) printf "%13d 0\n", i - (i >= 524288) }' > in
expect_exit 2 "$PROGRAM" -i in -o out cat
expect_message "line 524289 of the recording: the position isn't after the one before it"

# A line that never ends is refused at once.
expect_exit 2 timeout 20 "$PROGRAM" -i /dev/zero -o out cat
expect_message 'line 1 of the recording: the line is far too long to be a sample'
