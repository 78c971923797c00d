#!/bin/sh
# With a scale, a component that's little more than rounding settles in a few rounds, and not in
# 1,000. The states, rounds and last change are the same on any number of threads.
. test/support/scripts.sh
build_program scaled

STET_CORES=1 timeout 60 tmp/scaled > tmp/scaled.1.txt
grep ' rounds, ' tmp/scaled.1.txt
grep -q '^quiet star: converged after 2 rounds, ' tmp/scaled.1.txt
grep -q '^rounding: converged after 5 rounds, ' tmp/scaled.1.txt

expect_output_on_threads tmp/scaled tmp/scaled.1.txt 2 3 4
