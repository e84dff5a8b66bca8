#!/bin/sh
# Whichever of --run-up and --max-run-up are given, a filter that never settles is fed just the
# run-ups that it should be. The defaults only show on a recording that's longer than they are.
set -eu

# There's one seam, and the stretch after it has one sample.
seq 700001 | sed 's/$/ 0/' > in

# Prints the run-ups from $1 to $2.
doubling() {
  run_up=$1
  while [ "$run_up" -lt "$2" ]; do
    echo "$run_up"
    run_up=$((2 * run_up))
  done
  echo "$2"
}

for first in '' 5000 20000 650000; do
  for longest in '' 5000 20000 650000; do
    options="${first:+--run-up $first} ${longest:+--max-run-up $longest}"
    : > fed
    code=0
    "$PROGRAM" -i in -o out -j 1 --stretch 700000 --overlap 1 $options \
      sh -c 'lines=$(wc -l); echo $((lines - 1)) >> fed; seq $lines' > list 2> err || code=$?

    if [ "$first" ] && [ "$longest" ] && [ "$first" -gt "$longest" ]; then
      expected_code=2
      : > expected
      grep -qF -e '--run-up is above --max-run-up' err
    else
      expected_code=1
      to=${longest:-$((${first:-0} > 640000 ? first : 640000))}
      doubling "${first:-$((to < 10000 ? to : 10000))}" "$to" > expected
    fi

    # The first stretch has no run-up.
    if [ "$code" != "$expected_code" ] || ! tail -n +2 fed | diff expected -; then
      echo "$options: exit code $code: $(head -n 1 err)"
      exit 1
    fi
  done
done
