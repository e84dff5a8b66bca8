#!/bin/sh
# A recording's first bad line is the one that's reported, at the real size of a read.
set -eu
. "$(dirname "$0")/common.sh"

expect_out_of_order() {
  expect_exit 2 "$PROGRAM" -i in -o out cat
  expect_message "line $1 of the recording: the position isn't after the one before it"
}

# A line that's far too long comes after the step back.
{ printf '1 5\n1 6\n'; printf '%0300000d\n' 7; } > in
expect_out_of_order 2

# Each line has 16 bytes, so the step back comes just after the first 256 KiB. Garbage follows it.
{ seq 1000000 1016383; echo 1000005; seq 1016384 1016393; } | sed 's/$/ 1000000/' > in
echo 'x y' >> in
expect_out_of_order 16385

# Each line has 16 bytes, so a read of a power of two bytes ends just before the repeated position.
awk 'BEGIN { for (i = 0; i < 600000; i++) printf "%13d 0\n", i - (i >= 524288) }' > in
expect_out_of_order 524289

# A line that never ends is refused at once.
expect_exit 2 timeout 20 "$PROGRAM" -i /dev/zero -o out cat
expect_message 'line 1 of the recording: the line is far too long to be a sample'

# A large recording without its last digits is refused, from a file and from a pipe.
write_large_recording
mv in whole
cp whole out
head -c -3 whole > in
for reading in '"$PROGRAM" -i in' 'cat in | "$PROGRAM"'; do
  expect_exit 2 eval "$reading -o out cat" > list
  expect_message 'line 4999997 of the recording: it has no line feed, so it may be cut short'
  cmp whole out
done
