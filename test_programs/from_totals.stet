// Runs a long history whose slices are chosen for it, for test/from_totals.sh to check. After a
// summary, it prints the outcome in full. With the argument `counted`, it runs a plan that's made
// with those counts instead.

import parareal { Options, Plan, Star }
import ../test/support/answers { converged, in_full }
import ../test/support/models { light, usual_star }

fn main() {
  plan = match Env.args().first() else "" {
    "counted" => Plan.new(0.0, 31_415.9, 256, 195_313, 1250)
    else => Plan.from_totals(0.0, 31_415.9, fine_steps: 50_000_000, coarse_steps: 320_000)
  }

  outcome = parareal.integrate(plan, Star.nudged(0.01), usual_star, Options { tolerance: 1e-9 })
  history = converged(outcome)
  cycles = parareal.find_cycles(plan, history.states, usual_star, light, level: 1.0)

  Console.print("last radius {history.states[plan.slices][0].to_fixed(6)}")
  Console.print("{cycles.size} cycles, last period {cycles[cycles.size - 1].period.to_fixed(6)}")
  Console.print(in_full(outcome))
}
