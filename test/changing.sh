#!/bin/sh
# A recording that changes during the run is refused, and one that's only renamed over isn't.
set -eu
. "$(dirname "$0")/common.sh"

changed='the recording changed during the run'

# The first filter overwrites the recording in place, long before its end has been read.
seq 3000000 | sed 's/$/ 1/' > in
seq 3000000 | sed 's/$/ 2/' > new
touch -d '1 hour ago' in
echo earlier > out
expect_exit 2 "$PROGRAM" -i in -o out -j 1 sh -c 'dd if=new of=in bs=1M conv=notrunc status=none; cat'
expect_message "$changed"
expect_file out 'earlier\n'

# Nor is it taken for a damaged one, if the first filter empties it or puts other lines in it.
for change in ': > in' 'yes | head -c 20000000 1<> in'; do
  cp new in
  expect_exit 2 "$PROGRAM" -i in -o out -j 1 sh -c "$change; cat"
  expect_message "$changed"
done

# This filter runs $CHANGE once it has printed its answer for the sample $WHEN.
run() {
  "$PROGRAM" -o out -j 1 "$@" sh -c 'read -r v; echo "$v"; if [ "$v" = "$WHEN" ]; then eval "$CHANGE"; fi'
}

# Takes a way of reading, a change and the sample to make it at.
run_changing() (
  rm -f in in.symbolic
  printf '# station\n1 10\n3 30\n' > in
  touch -d @1000000000 in
  ln -s in in.symbolic
  echo earlier > out
  export CHANGE="$2" WHEN="$3"
  eval "$1" > list
)

# Takes a way of reading. Each change is tried in the first filter and in the last.
try_changes() {
  for when in 10 30; do
    for change in 'echo 4 40 >> in' 'printf "# STATION" 1<> in' ': > in' \
        'echo 4 40 >> in; touch -d @1000000000 in' 'touch -d @999999999 in' \
        'touch -d @1000000000.001 in' 'mv in moved; cp -p moved in; echo 4 40 >> moved' \
        '(sleep 0.1; echo 4 40 >> in) &'; do
      expect_exit 2 run_changing "$1" "$change" "$when"
      expect_message "$changed"
      expect_file out 'earlier\n'
    done

    for change in 'echo 9 90 > new; mv new in' 'mv in moved' 'rm in' 'chmod 600 in' \
        'ln -sf err in.symbolic'; do
      expect_exit 0 run_changing "$1" "$change" "$when"
      expect_file out '1 10\n3 30\n'
    done
  done
}

for_each_reading try_changes

# A named pipe's time changes as it's written.
mkfifo pipe
for reading in 'run -i pipe' 'run < pipe'; do
  { sleep 0.1; echo 1 10; sleep 0.1; echo 3 30; } > pipe &
  expect_exit 0 eval "$reading" > list
  expect_file out '1 10\n3 30\n'
done
