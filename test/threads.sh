#!/bin/sh
# Every boundary, state and round count is the same on any number of threads. Ordinary tests run
# parallel loops in order, so only a built program can show this.
set -e
mkdir -p tmp
stet build tools/histories.stet -o tmp/histories

STET_CORES=1 tmp/histories > tmp/histories.1.txt
test "$(grep -c ' rounds, change ' tmp/histories.1.txt)" = 5
grep -q '^matches serial: true$' tmp/histories.1.txt
for threads in 2 3 4 7 16; do
  STET_CORES=$threads tmp/histories > tmp/histories.$threads.txt
  cmp tmp/histories.1.txt tmp/histories.$threads.txt
done
