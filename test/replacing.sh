#!/bin/sh
# Saving the result never destroys the recording or the list, however they're opened or named. Any
# other file may be replaced.
set -eu
. "$(dirname "$0")/common.sh"

printf '# station\n1 1\n3 3\n' > original
printf '1 71\n3 73\n' > filtered

reset() {
  rm -f in list other ./*.symbolic ./*.hard
  cp original in
  echo earlier | tee list > other
  for name in in list other; do
    ln -s "$name" "$name.symbolic"
    ln "$name" "$name.hard"
  done
}

run() { "$PROGRAM" -o "$out" "$@" sed s/^/7/; }

# Takes a way of reading, a way of printing the list, and --out.
run_redirected() {
  out=$3
  eval "$1 $2"
}

# Takes a way of reading.
try_outs() {
  for printing in '> list' '>> list' '1<> list'; do
    for file in in list other; do
      for out in "$file" "$PWD/$file" "$file.symbolic" "$file.hard"; do
        reset
        command="$1 $printing, with --out $out"
        if [ "$file" = other ]; then
          expect_exit 0 run_redirected "$1" "$printing" "$out"
          cmp filtered "$out"
          [ "$(tail -n 1 list)" = 'gap 2 2' ] || complain "$command: the list was lost"
        else
          expect_exit 2 run_redirected "$1" "$printing" "$out"
          grep -q 'which would be lost$' err
        fi

        cmp -s original in || complain "$command: the recording was lost"
      done
    done
  done
}

for_each_reading try_outs

printf '1 10\n2 20\n' > data
expect_exit 2 "$PROGRAM" -i data -o ./data cat > list
expect_file list ''
expect_message '--out is the recording, which would be lost'
expect_file data '1 10\n2 20\n'

# The same goes for a large recording, even when a script has already read its first line.
awk -f "$examples/tremor.awk" | tee large > in
expect_exit 2 "$PROGRAM" -o in sed s/^/1/ < in
{ read -r _; expect_exit 2 "$PROGRAM" -o in sed s/^/1/; } < in
cmp large in
expect_exit 2 "$PROGRAM" -i in -o list cat > list

# Nothing is lost by sending everything to /dev/null.
expect_exit 0 "$PROGRAM" -o /dev/null cat < original > /dev/null
