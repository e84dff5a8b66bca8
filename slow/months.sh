#!/bin/sh
# Filters three months at 100 Hz. Run it as `months.sh PROGRAM`, in a folder with 13 GB free.
set -eu

# Prints 777.6 million samples, with one gap after the first month. Each day begins with the last
# $1 samples of the day before.
recording() {
  python3 -c '
import sys
samples = [b"@%04d %d\n" % (i, i * 7919 % 200001 - 100000) for i in range(10000)]
lines, repeated = b"".join(samples), b"".join(samples[10000 - int(sys.argv[1]):])
for prefix in range(1, 77762):
    if prefix > 1 and prefix % 864 == 1:
        sys.stdout.buffer.write(repeated.replace(b"@", b"%d" % (prefix - 1)))
    if prefix != 25921:
        sys.stdout.buffer.write(lines.replace(b"@", b"%d" % prefix))' "$1"
}

trap 'rm -f out list' EXIT
for run in 0 '0 --mirror' '412 --repeats 412'; do
  echo "$run" | { read -r repeats options; recording "$repeats" | "$1" -o out $options cat > list; }
  echo 'gap 259210000 259219999' | diff - list
  recording 0 | cmp - out
  rm out
done
