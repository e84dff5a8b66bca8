#!/bin/sh
# Runs real filters that print 0 while they warm up, so that two runs agree before either has settled.
set -eu

# This trigger marks the samples that are far above the mean of the last two minutes.
trigger='{ s += $1 - w[NR % 12000]; w[NR % 12000] = $1; print (NR >= 12000 && $1 - s / 12000 > 5000) }'
awk 'BEGIN { for (p = 0; p < 600000; p++)
  print p, 50000 + int(800 * sin(p / 8)) + 20000 * (p >= 501200 && p < 501700) }' > quake
cut -d ' ' -f 2 quake | awk "$trigger" | awk '{ print NR - 1, $1 }' > uncut
[ "$(grep -c ' 1$' uncut)" = 500 ]
"$PROGRAM" -i quake -o out awk "$trigger" 2> err
cmp uncut out
grep -qF '1 seam accepted (longest run-up 500000)' err

# The run-up goes straight from 1 to 5. This filter fails if it's given 4.
seq 12 | sed 's/$/ 0/; s/^9 0/9 9/' > in
"$PROGRAM" -i in -o out --stretch 6 --overlap 2 --run-up 1 --max-run-up 5 \
  awk '{ print (NR > 4 ? $1 : 0) } END { exit NR == 10 }' 2> err
cmp in out
grep -qF '(longest run-up 5)' err

# So does a start's, and then its check run shows that it hasn't settled.
code=0
printf '1 10\n2 20\n3 30\n' |
  "$PROGRAM" -o out --mirror --run-up 2 --max-run-up 6 awk '{ print (NR > 5 ? $1 : 0) }' > list || code=$?
[ "$code" = 1 ]
echo 'unsettled-start 1 difference 20 run-up 6' | diff - list

# Only one sample is compared here, so the try isn't flat.
printf '1 5\n2 5\n3 5\n4 5\n' | "$PROGRAM" -o out --stretch 3 --overlap 2 --run-up 1 --max-run-up 3 cat 2> err
grep -qF '(longest run-up 1)' err
