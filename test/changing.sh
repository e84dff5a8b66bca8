#!/bin/sh
# A recording that changes during the run is refused, and one that's only renamed over isn't.
set -eu

# The first filter overwrites the recording in place, long before its end has been read.
seq 3000000 | sed 's/$/ 1/' > in
seq 3000000 | sed 's/$/ 2/' > new
touch -d '1 hour ago' in
echo earlier > out
code=0
"$PROGRAM" -i in -o out -j 1 sh -c 'dd if=new of=in bs=1M conv=notrunc status=none; cat' 2> err || code=$?
[ "$code" = 2 ]
echo 'seamless: the recording changed during the run' | diff - err
echo earlier | diff - out

# Nor is it taken for a damaged one, if the first filter empties it or puts other lines in it.
for change in ': > in' 'yes | head -c 20000000 1<> in'; do
  cp new in
  code=0
  "$PROGRAM" -i in -o out -j 1 sh -c "$change; cat" 2> err || code=$?
  [ "$code" = 2 ]
  echo 'seamless: the recording changed during the run' | diff - err
done

# This filter runs $CHANGE once it has printed its answer for the sample $WHEN.
run() {
  "$PROGRAM" -o out -j 1 "$@" sh -c 'read -r v; echo "$v"; if [ "$v" = "$WHEN" ]; then eval "$CHANGE"; fi'
}

run_after_header() { read -r _ && run; }

# Takes the exit code, and then the changes. Each is tried in the first filter and in the last.
check() {
  expected_code=$1
  shift
  for change in "$@"; do
    for reading in 'run -i in' 'run -i link' 'run -i /dev/stdin < in' 'run -i /dev/fd/3 3< in' \
        'run < in' 'run <> in' 'run_after_header < in'; do
      for when in 10 30; do
        rm -f in link
        printf '# station\n1 10\n3 30\n' > in
        touch -d @1000000000 in
        ln -s in link
        echo earlier > out
        code=0
        (export CHANGE="$change" WHEN="$when"; eval "$reading") > list 2> err || code=$?
        if [ "$code" != "$expected_code" ]; then
          echo "$reading, with '$change' at $when: exit code $code: $(cat err)"
          exit 1
        elif [ "$code" = 0 ]; then
          printf '1 10\n3 30\n' | diff - out
        else
          echo 'seamless: the recording changed during the run' | diff - err
          echo earlier | diff - out
        fi
      done
    done
  done
}

check 2 'echo 4 40 >> in' 'printf "# STATION" 1<> in' ': > in' \
  'echo 4 40 >> in; touch -d @1000000000 in' 'touch -d @999999999 in' 'touch -d @1000000000.001 in' \
  'mv in moved; cp -p moved in; echo 4 40 >> moved' '(sleep 0.1; echo 4 40 >> in) &'
check 0 'echo 9 90 > new; mv new in' 'mv in moved' 'rm in' 'chmod 600 in' 'ln -sf err link'

# A named pipe's time changes as it's written.
mkfifo pipe
for reading in 'run -i pipe' 'run < pipe'; do
  { sleep 0.1; echo 1 10; sleep 0.1; echo 3 30; } > pipe &
  eval "$reading" > list 2> err
  printf '1 10\n3 30\n' | diff - out
done
