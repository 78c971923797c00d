#!/bin/sh
# Every boundary, state and round count is the same on any number of threads. Ordinary tests run
# parallel loops in order, so only a built program can show this.
. test/support/scripts.sh
build_program histories

STET_CORES=1 tmp/histories > tmp/histories.1.txt
test "$(grep -c ' rounds, change ' tmp/histories.1.txt)" = 8
grep -q '^matches serial: true$' tmp/histories.1.txt

# This is what the package printed before it was tuned.
test "$(cksum < tmp/histories.1.txt)" = "3712867965 195903"

# A parallel loop gets no more threads than the machine has CPUs, whatever STET_CORES says.
expect_output_on_threads tmp/histories tmp/histories.1.txt 2 3 4 7 16
