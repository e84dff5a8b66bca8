#!/bin/sh
# Filters three months at 100 Hz. Run it as `months.sh PROGRAM`, in a folder with 13 GB free.
set -eu

# Prints 777.6 million samples, with one gap after the first month.
recording() {
  python3 -c '
import sys
lines = b"".join(b"@%04d %d\n" % (i, i * 7919 % 200001 - 100000) for i in range(10000))
for prefix in range(1, 77762):
    if prefix != 25921:
        sys.stdout.buffer.write(lines.replace(b"@", b"%d" % prefix))'
}

trap 'rm -f out list' EXIT
for flag in '' --mirror; do
  recording | "$1" -o out $flag cat > list
  echo 'gap 259210000 259219999' | diff - list
  recording | cmp - out
  rm out
done
