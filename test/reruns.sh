#!/bin/sh
# A recording that takes several reads, through a filter whose reruns reach back into earlier ones.
set -eu
. "$(dirname "$0")/common.sh"

write_numbered_recording

# Delays the signal by 300,000 samples, so it settles just when its run-up is that long. Until then
# it counts up, since two runs that both printed zeros would agree without having settled.
cat > delay <<'END'
{ seq -300000 -1; cat; } | head -n -300000
END

head -n 1700000 positions | sh delay > values
tail -n +1700001 positions | sh delay >> values
paste -d ' ' positions values > uncut

run() { "$PROGRAM" -i in -o out --stretch 200000 --run-up 40000 "$@" sh delay > list; }

for jobs in 1 4; do
  expect_exit 0 run -j "$jobs"
  cmp uncut out
  expect_file list 'gap 1700000 1700000\n'
  expect_message '2,599,999 samples, 1 gap, 12 seams accepted (longest run-up 320000), 0 unsettled'
done

# With one sample too few, a run starts with -1 where its neighbor has the delayed sample.
expect_exit 1 run -j 4 --max-run-up 299999
unsettled() { seq "$@" | awk '{ print "unsettled", $1, "difference", $1 - 299999, "run-up 299999" }'; }
{
  unsettled 400000 200000 1600000
  echo 'gap 1700000 1700000'
  unsettled 2100001 200000 2500001
} | diff - list

# Just the first sample after each of those seams is wrong.
awk '$1 == "unsettled" { print $2, -1 }' list > wrong
paste -d ' ' out uncut | awk '$1 != $3 || $2 != $4 { print $1, $2 }' | diff wrong -
