#!/bin/sh
# A filter may hand any of its work to a helper, which may end after the filter does. The result
# doesn't depend on that timing. test/stopping.sh has a helper that doesn't end.
set -eu

seq 100000 | sed 's/.*/& &/' > in

for lag in 0 0.05 1; do
  for filter in \
      "cat; sleep $lag &" \
      "cat; setsid sleep $lag > /dev/null 2>&1 &" \
      "cat 2> >(cat >&2; sleep $lag)" \
      "cat > >(sleep $lag; cat)" \
      "(sleep $lag; cat) <&0 &"; do
    if ! "$PROGRAM" -i in -o out -j 4 --stretch 25000 bash -c "$filter" 2> err; then
      echo "$filter: $(cat err)"
      exit 1
    fi

    cmp in out
    rm out
  done
done
