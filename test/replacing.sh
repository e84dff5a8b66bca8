#!/bin/sh
# Saving the result never destroys the recording or the list, however they're opened or named. Any
# other file may be replaced.
set -eu

complain() { echo "$1"; exit 1; }

printf '# station\n1 1\n3 3\n' > original
printf '1 71\n3 73\n' > filtered

reset() {
  rm -f in list other ./*.symbolic ./*.hard
  cp original in
  echo earlier | tee list > other
  for name in in list other; do
    ln -s "$name" "$name.symbolic"
    ln "$name" "$name.hard"
  done
}

run() { "$PROGRAM" -o "$out" "$@" sed s/^/7/; }
run_after_header() { read -r _ && run; }

for reading in 'run -i in' 'run -i in.symbolic' 'run -i /dev/stdin < in' 'run -i /dev/fd/3 3< in' \
    'run < in' 'run <> in' 'run_after_header < in'; do
  for printing in '> list' '>> list' '1<> list'; do
    for file in in list other; do
      for out in "$file" "$PWD/$file" "$file.symbolic" "$file.hard"; do
        reset
        command="$reading $printing, with --out $out"
        code=0
        eval "$reading $printing" 2> err || code=$?
        cmp -s original in || complain "$command: the recording was lost"
        if [ "$file" = other ]; then
          [ "$code" = 0 ] || complain "$command: $(cat err)"
          cmp filtered "$out"
          [ "$(tail -n 1 list)" = 'gap 2 2' ] || complain "$command: the list was lost"
        else
          [ "$code" = 2 ] || complain "$command: expected exit code 2, but got $code"
          grep -q 'which would be lost$' err
        fi
      done
    done
  done
done

printf '1 10\n2 20\n' > data
code=0
"$PROGRAM" -i data -o ./data cat > list 2> err || code=$?
[ "$code" = 2 ]
[ ! -s list ]
grep -q 'which would be lost$' err
printf '1 10\n2 20\n' | diff - data

# Nothing is lost by sending everything to /dev/null.
"$PROGRAM" -o /dev/null cat < original > /dev/null 2> err
if "$PROGRAM" -o /dev/null cat < /dev/null > /dev/null 2> err; then exit 1; fi
echo 'seamless: the recording has no samples' | diff - err

# A command before the pipe that fails, and prints nothing, doesn't cost the earlier result.
cp filtered good
code=0
cat missing.txt 2> /dev/null | "$PROGRAM" -o good cat 2> err || code=$?
[ "$code" = 2 ]
echo 'seamless: the recording has no samples' | diff - err
cmp filtered good
