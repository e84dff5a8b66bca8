# The helpers that the scripts in this folder share. Each script starts in an empty folder, where
# "in" is the recording, "out" the result, "list" the list and "err" the program's standard error.

examples=$(dirname "$0")/../examples

complain() {
  echo "$1" >&2
  exit 1
}

# Takes the exit code that's expected, and then a command, whose standard error is saved in err.
expect_exit() {
  expected_code=$1
  shift
  code=0
  "$@" 2> err || code=$?
  [ "$code" = "$expected_code" ] ||
    complain "$*: expected exit code $expected_code, but got $code: $(cat err)"
}

# Takes a file and all that it should hold, with \n for a line feed.
expect_file() { printf %b "$2" | diff - "$1" >&2 || complain "$1 isn't as expected"; }

expect_message() { expect_file err "seamless: $1\n"; }
expect_message_has() { grep -qF -e "$1" err || complain "expected '$1' in: $(cat err)"; }

# Takes the exit code, a recording for standard input and the list, and then the program's arguments.
expect_run() {
  run_code=$1
  printf %b "$2" > in
  run_list=$3
  shift 3
  expect_exit "$run_code" "$PROGRAM" -o out "$@" < in > list
  expect_file list "$run_list"
}

# Takes a function, and calls it with a command for each way of giving the file "in" to the program.
# Those commands call the script's own `run`, and one of them needs a symbolic link, in.symbolic.
for_each_reading() {
  for reading in 'run -i in' 'run -i in.symbolic' 'run -i /dev/stdin < in' 'run -i /dev/fd/3 3< in' \
      'run < in' 'run <> in' 'run_after_header < in'; do
    "$1" "$reading"
  done
}

run_after_header() { read -r _ && run; }

# Writes about 40 MB to "in", where a read takes 8 MB, and its first column to "positions". It has
# one gap. Each value is its position, so a misplaced one shows.
write_numbered_recording() {
  seq 0 2599999 | sed 1700001d > positions
  paste -d ' ' positions positions > in
}

# Writes nearly 5 million samples to "in", with values of both signs and a gap of three positions.
write_large_recording() {
  seq 5000000 > positions
  seq -2499999 2500000 | paste -d ' ' positions - | sed 1234567,1234569d > in
}
