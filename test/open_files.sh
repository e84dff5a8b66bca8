#!/bin/bash
# The limit on open files changes how many filters run at once, and nothing else.
set -eu

# A day at 100 Hz.
seq 8640000 | sed 's/$/ 7/' > in
(
  ulimit -n 1024
  "$PROGRAM" -i in -o out -j 400 --stretch 10000 --run-up 100 sh -c 'sleep 1; cat' > list
)
cmp in out
cmp /dev/null list
