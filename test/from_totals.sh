#!/bin/sh
# A long history whose slices are chosen for it converges in few rounds to its known radius and
# cycles. On any number of threads, it has the bits of a plan that's made with its counts.
set -e
mkdir -p tmp
stet build test_programs/from_totals.stet -o tmp/from_totals

timeout 60 tmp/from_totals counted > tmp/from_totals.counted.txt
for threads in 1 2 3 4; do
  STET_CORES=$threads timeout 60 tmp/from_totals > tmp/from_totals.txt
  cmp tmp/from_totals.counted.txt tmp/from_totals.txt
done

head -n 3 tmp/from_totals.txt
grep -q '^converged after [1-6] rounds, ' tmp/from_totals.txt
grep -Fxq 'last radius 1.099339' tmp/from_totals.txt
grep -Fxq '5028 cycles, last period 6.246244' tmp/from_totals.txt
