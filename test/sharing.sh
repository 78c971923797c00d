#!/bin/sh
# The work of a history or a reading is really shared between threads, without which test/threads.sh
# and test/light_curve.sh show nothing.
# This counts CPU time, which hardly depends on what else the machine is doing.
. test/support/scripts.sh
if [ "$(nproc)" -lt 2 ]; then
  echo "this machine has one CPU, and a parallel loop has no more threads than CPUs" > "$SKIP_FILE"
  exit 0
fi

build_program sharing
STET_CORES=2 timeout 60 tmp/sharing > tmp/sharing.txt
cat tmp/sharing.txt

# An even share is 50, and a loop that runs in order gives 0.
test "$(wc -l < tmp/sharing.txt)" -eq 5
while read -r _ percent; do
  test "$percent" -ge 10
done < tmp/sharing.txt
