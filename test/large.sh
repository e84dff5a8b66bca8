#!/bin/sh
# Recordings that take many reads, and stretches that are far larger than a pipe.
set -eu
. "$(dirname "$0")/common.sh"

write_large_recording

"$PROGRAM" -i in -o out cat > list
cmp in out
expect_file list 'gap 1234567 1234569\n'

# tac reads everything before it prints anything.
cat in | "$PROGRAM" -o out sh -c 'tac | tac' > list
cmp in out
expect_file list 'gap 1234567 1234569\n'
