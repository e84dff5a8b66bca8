#!/bin/sh
# A recording that changes during the run is refused, and one that's only renamed over isn't.
set -eu

# The first filter overwrites the recording in place, long before its end has been read.
seq 3000000 | sed 's/$/ 1/' > in
seq 3000000 | sed 's/$/ 2/' > new
touch -d '1 hour ago' in
echo earlier > out
code=0
"$PROGRAM" -i in -o out -j 1 sh -c 'dd if=new of=in bs=1M conv=notrunc status=none; cat' 2> err || code=$?
[ "$code" = 2 ]
echo 'seamless: the recording changed during the run' | diff - err
echo earlier | diff - out
