#!/bin/sh
# A filter may hand any of its work to a helper, which may end after the filter does. The result
# doesn't depend on that timing. test/stopping.sh has a helper that doesn't end.
set -eu
. "$(dirname "$0")/common.sh"

seq 100000 | sed 's/.*/& &/' > in

for lag in 0 0.05 1; do
  for filter in \
      "cat; sleep $lag &" \
      "cat; setsid sleep $lag > /dev/null 2>&1 &" \
      "cat 2> >(cat >&2; sleep $lag)" \
      "cat > >(sleep $lag; cat)" \
      "(sleep $lag; cat) <&0 &"; do
    expect_exit 0 "$PROGRAM" -i in -o out -j 4 --stretch 25000 bash -c "$filter"
    cmp in out
    rm out
  done
done

# Python's multiprocessing has a helper that ends just after the filter, as this one does.
awk -f "$examples/tremor.awk" > in
expect_exit 0 "$PROGRAM" -i in -o out sh -c 'cat; sleep 0.2 &' > list
cmp in out
