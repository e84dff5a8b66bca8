#!/bin/sh
# Whichever of --run-up and --max-run-up are given, a filter that never settles is fed just the
# run-ups that it should be. The defaults only show on a recording that's longer than they are.
set -eu
. "$(dirname "$0")/common.sh"

# There's one seam, and the stretch after it has one sample.
seq 700001 | sed 's/$/ 0/' > in

# Prints the run-ups from $1 to $2.
doubling() {
  run_up=$1
  while [ "$run_up" -lt "$2" ]; do
    echo "$run_up"
    run_up=$((2 * run_up))
  done
  echo "$2"
}

# Takes the options. The filter notes each run-up that it's given in the file "fed".
run() {
  : > fed
  "$PROGRAM" -i in -o out -j 1 --stretch 700000 --overlap 1 "$@" \
    sh -c 'lines=$(wc -l); echo $((lines - 1)) >> fed; seq $lines' > list
}

for first in '' 5000 20000 650000; do
  for longest in '' 5000 20000 650000; do
    options="${first:+--run-up $first} ${longest:+--max-run-up $longest}"
    if [ "$first" ] && [ "$longest" ] && [ "$first" -gt "$longest" ]; then
      expect_exit 2 run $options
      expect_message_has '--run-up is above --max-run-up'
      : > expected
    else
      expect_exit 1 run $options
      to=${longest:-$((${first:-0} > 640000 ? first : 640000))}
      doubling "${first:-$((to < 10000 ? to : 10000))}" "$to" > expected
    fi

    # The first stretch has no run-up.
    tail -n +2 fed | diff expected - || complain "$options: the run-ups weren't as expected"
  done
done
