#!/bin/sh
# Runs real filters, and compares the results with those of one process for each part.
set -eu
. "$(dirname "$0")/common.sh"

awk -f "$examples/tremor.awk" > in

filter_uncut() {
  awk '$1 < 450000 { print $2 }' in | "$@" > values
  awk '$1 > 450000 { print $2 }' in | "$@" >> values
  cut -d ' ' -f 1 in | paste -d ' ' - values > uncut
}

# Prints how many samples of out are at the wrong position, or more than $1 from the uncut result.
count_off_by_over() {
  paste -d ' ' out uncut |
    awk -v most="$1" '$1 != $3 || $2 - $4 > most || $4 - $2 > most { n++ } END { print n + 0 }'
}

run() { "$PROGRAM" -i in -o out --stretch 100000 "$@" > list; }

# A slow filter settles once the run-up has been widened.
highpass() { run "$@" awk -f "$examples/highpass.awk"; }
filter_uncut awk -f "$examples/highpass.awk"
expect_exit 0 highpass --tolerance 1 -j 1
expect_file list 'gap 450000 455999\n'
expect_message_has '6 seams accepted (longest run-up 40000)'
[ "$(count_off_by_over 1)" = 0 ]

mv out one_job
expect_exit 0 highpass --tolerance 1 -j 8
cmp one_job out

# With too short a run-up there are jumps, and each one is flagged.
expect_exit 1 highpass --tolerance 1 --max-run-up 10000
[ "$(count_off_by_over 100)" -gt 0 ]
[ "$(awk '$1 == "unsettled" { printf "%s ", $2 }' list)" = '100000 200000 300000 400000 556000 656000 ' ]

# A filter that reads the next sample can't settle without a look-ahead.
next_sample='NR > 1 { print } END { print 0 }'
filter_uncut awk "$next_sample"
expect_exit 1 run awk "$next_sample"
expect_exit 0 run --look-ahead 1 awk "$next_sample"
cmp uncut out
