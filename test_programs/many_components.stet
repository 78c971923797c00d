// Runs a large state in a plan from totals, for test/many_components.sh to check. Last, it prints
// the process's peak memory, in bytes.

import parareal { Plan }
import unix

const size = 20_000

fn main() {
  plan = Plan.from_totals(0.0, 1.0, fine_steps: 20_000, coarse_steps: 10_000)
  outcome = parareal.integrate(plan, [1.0; size], decay)
  :converged(history) = outcome else panic("there was no limit on rounds")
  :ok(_, _, peak) = Process.resource_usage() else panic("the peak memory is unknown")

  (fine, coarse) = (plan.fine_steps_per_slice, plan.coarse_steps_per_slice)
  Console.print("{plan.slices} slices of {fine} and {coarse} steps")
  ends = Set.of(history.states[plan.slices].map(x => x.to_fixed(6)))
  Console.print("ends at {ends.keys().join(" or ")}")
  Console.print("{peak}")
}

fn decay(_time: F64, state: [F64; size]) -> [F64; size] {
  var rates = state
  for edit rate in rates { rate = -rate }
  rates
}
