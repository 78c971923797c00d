#!/bin/sh
# With a scale, a component that's little more than rounding settles in a few rounds, and not in
# 1,000. The states, rounds and last change are the same on any number of threads.
set -e
mkdir -p tmp
stet build test_programs/scaled.stet -o tmp/scaled

STET_CORES=1 timeout 60 tmp/scaled > tmp/scaled.1.txt
grep ' rounds, ' tmp/scaled.1.txt
grep -q '^quiet star: converged after 2 rounds, ' tmp/scaled.1.txt
grep -q '^rounding: converged after 5 rounds, ' tmp/scaled.1.txt

for threads in 2 3 4; do
  STET_CORES=$threads timeout 60 tmp/scaled > tmp/scaled.$threads.txt
  cmp tmp/scaled.1.txt tmp/scaled.$threads.txt
done
