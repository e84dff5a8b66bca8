#!/bin/sh
# With two things wrong, the exit code is that of -j 1, however many jobs there are.
set -eu
. "$(dirname "$0")/common.sh"

# The bad line is in the second read, which one job only makes once the first stretch is done.
{ seq 1500000 | sed 's/$/ 5/'; echo 'x y'; } > in
echo earlier > out

# Takes the exit code and some words of the message, and then the filter.
expect_with_any_jobs() {
  ending=$1
  message=$2
  shift 2
  for jobs in 1 2 16; do
    expect_exit "$ending" "$PROGRAM" -i in -o out -j "$jobs" "$@"
    expect_message_has "$message"
    expect_file out 'earlier\n'
  done
}

expect_with_any_jobs 3 'the filter failed on samples 1 to' sh -c 'sleep 1; false'
expect_with_any_jobs 2 'line 1500001 of the recording' cat

# The first gap can't be listed, which one job finds before it gets to the sample that fails.
printf '1 1\n3 3\n5 5\n' > in
expect_with_any_jobs 2 'standard output' \
  sh -c 'read -r v; [ "$v" != 5 ] && sleep 0.3 && echo "$v"' > /dev/full

# The last filter fails first, but one job would stop at the one before it, and list just one gap.
rm out
for jobs in 1 4; do
  expect_run 3 '1 1\n3 3\n5 5\n7 7\n' 'gap 2 2\n' -j "$jobs" \
    sh -c 'read -r v; case $v in 3) sleep 0.3;; 5) sleep 0.6; exit 7;; 7) exit 8;; esac; echo "$v"'
  expect_message_has 'it exited with code 7'
  [ ! -e out ]
done
