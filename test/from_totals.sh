#!/bin/sh
# A long history whose slices are chosen for it converges in few rounds to its known radius and
# cycles. On any number of threads, it has the bits of a plan that's made with its counts.
. test/support/scripts.sh
build_program from_totals

timeout 60 tmp/from_totals counted > tmp/from_totals.txt
expect_output_on_threads tmp/from_totals tmp/from_totals.txt 1 2 3 4

head -n 3 tmp/from_totals.txt
grep -q '^converged after [1-6] rounds, ' tmp/from_totals.txt
grep -Fxq 'last radius 1.099339' tmp/from_totals.txt
grep -Fxq '5028 cycles, last period 6.246244' tmp/from_totals.txt
