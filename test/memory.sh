#!/bin/sh
# Only boundary states are kept, so 200 times the steps take no more memory. The longer runs have 20
# million steps, and 2 million for the larger models, so keeping even a byte for each would show.
. test/support/scripts.sh
build_program memory

for threads in 1 4; do
  STET_CORES=$threads timeout 60 tmp/memory > tmp/memory.txt
  { read -r few_steps; read -r many_steps; } < tmp/memory.txt
  echo "$threads threads: $few_steps bytes, and then $many_steps"
  test "$few_steps" -gt 0
  test "$few_steps" -lt $((8 * 1024 * 1024))  # A higher peak could hide the growth.

  # A thread that got no work in the short runs may touch its stack and its code for the first time.
  test $((many_steps - few_steps)) -lt $((512 * 1024))
done
