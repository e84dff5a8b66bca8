#!/bin/sh
# However a run ends early, the earlier result stays, and no process of a filter's lives on.
set -eu
. "$(dirname "$0")/common.sh"

# Waits up to 20 seconds for a command to succeed.
eventually() {
  for _ in $(seq 200); do
    if "$@"; then return; fi
    sleep 0.1
  done
  complain "gave up waiting for: $*"
}

have_started() { [ "$(wc -l < pids)" -ge "$1" ]; }
have_ended() {
  for pid in $(cat pids); do
    if grep -qs '^State:.[^Z]' "/proc/$pid/status"; then return 1; fi
  done
}

# Starts a child that never answers. On the sample 0, it fails once the file "fail" exists.
cat > filter <<'END'
read -r sample
sleep 60 &
echo $! >> pids
if [ "$sample" = 0 ]; then
  until [ -e fail ]; do sleep 0.1; done
  kill $!
  wait
  exit 9
fi
wait
END

printf '0 0\n2 2\n4 4\n' > in
mkdir results
echo earlier > results/out

# A shell starts its background commands with SIGINT ignored, and env undoes that.
start() {
  : > pids
  env --default-signal=HUP,INT "$PROGRAM" -i in -o results/out -j 3 "$@" sh filter &
  program=$!
  eventually have_started 3
}

expect_end() {
  expect_exit "$1" wait "$program"
  expect_file results/out 'earlier\n'
  eventually have_ended
}

expect_no_temporary_file() {
  [ "$(ls -A results)" = out ] || complain "a temporary file was left behind"
}

# SIGHUP, SIGINT and SIGTERM. Each is checked at once, since the next run would clean up after it.
for signal in 1 2 15; do
  start
  kill "-$signal" "$program"
  expect_end $((128 + signal))
  expect_no_temporary_file
done

start --timeout 3s
expect_end 3
expect_no_temporary_file

start
touch fail
expect_end 3
expect_no_temporary_file
rm fail

# A filter that answers but doesn't end in time has failed.
printf '1 10\n2 20\n' |
  expect_exit 3 "$PROGRAM" -o results/late --timeout 1s sh -c 'cat; sleep 8' > list
expect_file list ''
expect_message_has 'it timed out'
expect_no_temporary_file

# A filter that answers but leaves a process running has failed.
: > pids
"$PROGRAM" -i in -o results/out -j 1 sh -c 'sleep 60 & echo $! >> pids; cat' 2> messages &
program=$!
expect_end 3
expect_no_temporary_file
# Stet's runtime also prints a line of its own about that.
[ "$(grep ^seamless: messages)" = 'seamless: the filter failed on samples 0 to 0: it left a process running' ]

start
kill -KILL "$program"
expect_end 137
