#!/bin/sh
# A program that adds the package is told of no unproved guard, and of no loop that may not end. Nor
# does it have to prove any of the package's claims for its own model.
. test/support/scripts.sh
enter_scratch_project
cat added.txt
grep -qF '`stars/parareal` has 3 calls of `panic`. ' added.txt

# The package's own programs have no model of this size.
cat > src/main.stet <<'END'
import stars/parareal { Plan }

fn main() {
  plan = Plan.new(0.0, 1.0, 100, 100, 2)
  :converged(history) = parareal.integrate(plan, [1.0; 7], (_, state) => state) else return
  states = parareal.states_at(plan, history.states, (_, state) => state, [0.5, 0.25])
  cycles = parareal.find_cycles(plan, history.states, (_, y) => y, (_, y) => y[0], level: 2.0)
  chosen = Plan.from_totals(0.0, 1.0, 10_000, states.size)
  Console.print("{states.size == 2 and cycles.is_empty() and chosen.slices == 2}")
}
END

stet prove > proved.txt 2>&1
cat proved.txt
if grep -q claim proved.txt; then exit 1; fi
test "$(stet run)" = true
