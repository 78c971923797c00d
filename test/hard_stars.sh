#!/bin/sh
# In a plan from totals, a star that's slow to settle still takes seconds and not minutes. This
# counts its rounds, which don't depend on the machine.
. test/support/scripts.sh
build_program hard_stars
timeout 120 tmp/hard_stars > tmp/hard_stars.txt
cat tmp/hard_stars.txt

rounds_to() { sed -n "s/^$1, rounds //p" tmp/hard_stars.txt; }
test "$(rounds_to 'tremor: last radius 0.87715')" -le 10
test "$(rounds_to 'slow growth: last radius 1.0477')" -le 90
test "$(rounds_to 'little friction: last radius 1.361441')" -le 256

grep -Fxq "doomed: the state at boundary 229 isn't finite" tmp/hard_stars.txt
grep -Fxq "doomed, serially: the state at boundary 229 isn't finite" tmp/hard_stars.txt
