#!/bin/sh
# Every boundary, state and round count is the same on any number of threads. Ordinary tests run
# parallel loops in order, so only a built program can show this.
set -e
mkdir -p tmp
stet build test_programs/histories.stet -o tmp/histories

STET_CORES=1 tmp/histories > tmp/histories.1.txt
test "$(grep -c ' rounds, change ' tmp/histories.1.txt)" = 8
grep -q '^matches serial: true$' tmp/histories.1.txt

# This is what the package printed before it was tuned.
test "$(cksum < tmp/histories.1.txt)" = "3712867965 195903"

# A parallel loop gets no more threads than the machine has CPUs, whatever STET_CORES says.
for threads in 2 3 4 7 16; do
  STET_CORES=$threads tmp/histories > tmp/histories.$threads.txt
  cmp tmp/histories.1.txt tmp/histories.$threads.txt
done
