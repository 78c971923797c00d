#!/bin/sh
# The largest state that README.md allows fits on the stack, in a run and in both readings.
set -e
package=$PWD
folder=$(mktemp -d)
trap 'rm -rf "$folder"' EXIT
stet new "$folder/user" tool empty > /dev/null
cd "$folder/user"
stet add "$package" stars/parareal > /dev/null 2>&1

cat > src/main.stet <<'END'
import stars/parareal { Plan }

const size = 800_000

fn main() {
  plan = Plan.new(0.0, 1.0, 4, 10, 1)
  :converged(history) = parareal.integrate(plan, [1.0; size], decay) else return
  states = parareal.states_at(plan, history.states, decay, [0.93, 0.11, 0.51, 0.3])
  cycles = parareal.find_cycles(plan, history.states, decay, (t, y) => (30.0 * t).sin() * y[7], 0.0)
  Console.print("{states[0][size - 1].to_fixed(6)} {cycles.size}")
}

fn decay(_time: F64, state: [F64; size]) -> [F64; size] {
  var rates = state
  for edit rate in rates { rate = -rate }
  rates
}
END

stet build src/main.stet -o tmp/large
for threads in 1 4; do
  test "$(STET_CORES=$threads timeout 60 tmp/large)" = "0.394554 3"
done
