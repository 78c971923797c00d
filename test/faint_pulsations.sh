#!/bin/sh
# README.md's advice on faint pulsations holds for one that revives, one that grows from a tremor
# and one that dies.
. test/support/scripts.sh
build_program faint_pulsations

# The program's plan lasts 31,415.9, which is this many periods of 2 pi.
cycles=5000

# The demo and README.md's timings take 64 coarse steps a cycle, so that's tried too.
usual_coarse_steps=$((64 * cycles))

run() { timeout 120 tmp/faint_pulsations "$@"; }

revives() { run revived "$1" | grep -Fx 'ends at 0.068734, near serial'; }
grows() { run tremor "$1" | grep -Fx 'ends at 1.0516, near serial'; }
dies() { run dying "$1" | grep -Fx '4999 cycles, 0 far off'; }

# The rule of thumb gets them right, and twice its coarse steps then raise no false alarm.
a_cycle=$(sed -n 's/.*Use about \([0-9]*\) coarse steps a cycle.*/\1/p' README.md)
if [ -z "$a_cycle" ]; then echo "README.md gives no rule of thumb"; exit 1; fi
for coarse_steps in $((a_cycle * cycles)) $((2 * a_cycle * cycles)) $usual_coarse_steps; do
  revives $coarse_steps
  grows $coarse_steps
  dies $coarse_steps
done

# With too few, 6.4 or 8 a cycle, each goes wrong, and a run with twice as many shows it.
run revived 32000 | grep -F 'far from serial'
revives 64000
run tremor 32000 | grep -F 'far from serial'
grows 64000
run dying 40000 | grep -v '^4999 cycles'
run dying 80000 | grep '^4999 cycles'
