#!/bin/sh
# A real filter that can't start, stops reading or is killed leaves the earlier result alone.
set -eu
. "$(dirname "$0")/common.sh"

awk -f "$examples/tremor.awk" > in
echo earlier > out

expect_exit 3 "$PROGRAM" -i in -o out no-such-filter
expect_exit 3 "$PROGRAM" -i in -o out head -1
expect_exit 3 "$PROGRAM" -i in -o out sh -c 'cat; echo trouble >&2; kill -KILL $$'
expect_message_has trouble
expect_message_has 'killed by signal 9'
expect_file out 'earlier\n'
