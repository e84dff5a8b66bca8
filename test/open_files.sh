#!/bin/bash
# The limit on open files changes how many filters run at once, and nothing else.
set -eu
. "$(dirname "$0")/common.sh"

# A day at 100 Hz.
seq 8640000 | sed 's/$/ 7/' > in
(
  ulimit -n 1024
  "$PROGRAM" -i in -o out -j 400 --stretch 10000 --max-run-up 100 sh -c 'sleep 1; cat' > list
)
cmp in out
expect_file list ''

# Runs the program with a limit of $1 open files, of which it inherits $2 that it has no use for.
run_limited() (
  ulimit -n "$1"
  for _ in $(seq "$2"); do exec {unused}< /dev/null; done
  shift 2
  "$PROGRAM" -o out "$@" > list
)

# This has a gap, reruns and unsettled seams, and each stretch is larger than a pipe.
seq 1000000 1400000 | sed '200000d; s/.*/& &/' > in
options=(--stretch 10000 --overlap 1 --run-up 1 --max-run-up 2 sh -c 'sleep $LAG; seq $(wc -l)')
LAG=0 expect_exit 1 run_limited 1024 0 -i in -j 1 "${options[@]}"
mv out one_job
mv list one_job_list

# Five limits in a row leave every number of files over, once as many filters run as fit.
for cores in 1 4 16; do
  for inherited in 0 100; do
    for room in 50 51 52 53 54; do
      limit=$((room + 2 * cores + inherited))
      LAG=0.02 STET_CORES=$cores \
        expect_exit 1 run_limited $limit $inherited -j 65536 "${options[@]}" < <(cat in)
      cmp one_job_list list && cmp one_job out ||
        complain "a limit of $limit, with $inherited inherited and STET_CORES=$cores: $(cat err)"
      rm out
    done
  done
done

# Where there's room, every job runs at once: these filters only end once 200 have started. A low
# soft limit doesn't count, since the program may raise it.
seq 0 2 398 | sed 's/$/ 0/' > in
all_at_once='echo >> started; until [ "$(wc -l < started)" = 200 ]; do sleep 0.5; done; cat'
(
  ulimit -n 1024
  ulimit -Sn 64
  STET_CORES=4 "$PROGRAM" -i in -o out -j 200 --timeout 40s sh -c "$all_at_once" > list
)
cmp in out
