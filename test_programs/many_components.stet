// Runs a large state in a plan from totals, for test/many_components.sh to check. Last, it prints
// the process's peak memory, in bytes.

import parareal { Plan }
import ../test/support/answers { converged }
import ../test/support/models { decay }
import ../test/support/usage

const size = 20_000

fn main() {
  plan = Plan.from_totals(0.0, 1.0, fine_steps: 20_000, coarse_steps: 10_000)
  history = converged(parareal.integrate(plan, [1.0; size], (_, state) => decay(state)))
  peak = usage.peak_bytes()

  (fine, coarse) = (plan.fine_steps_per_slice, plan.coarse_steps_per_slice)
  Console.print("{plan.slices} slices of {fine} and {coarse} steps")
  ends = Set.of(history.states[plan.slices].map(x => x.to_fixed(6)))
  Console.print("ends at {ends.keys().join(" or ")}")
  Console.print("{peak}")
}
