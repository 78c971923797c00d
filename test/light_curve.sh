#!/bin/sh
# A long history has its known cycles, and states near the serial run's. Those and its failures are
# the same on any number of threads.
. test/support/scripts.sh
build_program light_curve

STET_CORES=1 timeout 60 tmp/light_curve > tmp/light_curve.1.txt 2> tmp/light_curve.log
cat tmp/light_curve.log
head -n 6 tmp/light_curve.1.txt > tmp/light_curve.txt
diff - tmp/light_curve.txt <<'END'
5028 cycles
first 6.275890 6.277038 0.977549 1.021395 7.85
last 31409.0194 6.246244 0.680781 1.294765 31410.62
near serial: true
the state or the quantity at the time 31.000581802 isn't finite
the state for the time 31.2, at index 1, isn't finite
END

# Each reading is one pass. With twice the serial run's work, four cores couldn't halve its time.
# This counts CPU time, which hardly depends on what else the machine is doing.
cpu_time() { awk -v name="$1" '$1 == name { print $2 }' tmp/light_curve.log; }
test "$(cpu_time cycles)" -lt $((2 * $(cpu_time serial)))
test "$(cpu_time states)" -lt $((2 * $(cpu_time serial)))

expect_output_on_threads tmp/light_curve tmp/light_curve.1.txt 2 3 4
