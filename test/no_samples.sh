#!/bin/sh
# A recording with no samples is refused.
set -eu
. "$(dirname "$0")/common.sh"

# That's the reason even if the recording, the result and the list are all /dev/null.
expect_exit 2 "$PROGRAM" -o /dev/null cat < /dev/null > /dev/null
expect_message 'the recording has no samples'

# A command before the pipe that fails, and prints nothing, doesn't cost the earlier result.
printf '1 71\n3 73\n' > out
cat missing.txt 2> /dev/null | expect_exit 2 "$PROGRAM" -o out cat
expect_message 'the recording has no samples'
expect_file out '1 71\n3 73\n'
