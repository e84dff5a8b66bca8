#!/bin/sh
# Runs the built program, $PROGRAM, in an empty folder.
set -eu

printf '1 10\n2 20\n5 50\n' > in
"$PROGRAM" -i in -o out --stretch 1 cat
cmp in out

# The recording is never replaced, even when it comes by standard input.
if "$PROGRAM" -o in sed s/^/1/ < in; then exit 1; fi
cmp in out
