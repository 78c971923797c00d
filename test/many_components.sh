#!/bin/sh
# In a plan from totals, a state of 20,000 components takes less than 200 MB.
. test/support/scripts.sh
build_program many_components
timeout 120 tmp/many_components > tmp/many_components.txt
cat tmp/many_components.txt

test "$(tail -n 1 tmp/many_components.txt)" -lt 200000000
grep -Fxq '256 slices of 79 and 40 steps' tmp/many_components.txt
grep -Fxq 'ends at 0.367879' tmp/many_components.txt
