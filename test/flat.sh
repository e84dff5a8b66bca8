#!/bin/sh
# Runs real filters that print 0 while they warm up, so that two runs agree before either has settled.
set -eu
. "$(dirname "$0")/common.sh"

# This trigger marks the samples that are far above the mean of the last two minutes.
trigger='{ s += $1 - w[NR % 12000]; w[NR % 12000] = $1; print (NR >= 12000 && $1 - s / 12000 > 5000) }'
awk 'BEGIN { for (p = 0; p < 600000; p++)
  print p, 50000 + int(800 * sin(p / 8)) + 20000 * (p >= 501200 && p < 501700) }' > quake
cut -d ' ' -f 2 quake | awk "$trigger" | awk '{ print NR - 1, $1 }' > uncut
[ "$(grep -c ' 1$' uncut)" = 500 ]
expect_exit 0 "$PROGRAM" -i quake -o out awk "$trigger"
cmp uncut out
expect_message_has '1 seam accepted (longest run-up 500000)'

# The run-up goes straight from 1 to 5. This filter fails if it's given 4.
seq 12 | sed 's/$/ 0/; s/^9 0/9 9/' > in
expect_exit 0 "$PROGRAM" -i in -o out --stretch 6 --overlap 2 --run-up 1 --max-run-up 5 \
  awk '{ print (NR > 4 ? $1 : 0) } END { exit NR == 10 }'
cmp in out
expect_message_has '(longest run-up 5)'

# So does a start's, and then its check run shows that it hasn't settled.
expect_run 1 '1 10\n2 20\n3 30\n' 'unsettled-start 1 difference 20 run-up 6\n' \
  --mirror --run-up 2 --max-run-up 6 awk '{ print (NR > 5 ? $1 : 0) }'

# Only one sample is compared here, so the try isn't flat.
expect_run 0 '1 5\n2 5\n3 5\n4 5\n' '' --stretch 3 --overlap 2 --run-up 1 --max-run-up 3 cat
expect_message_has '(longest run-up 1)'
