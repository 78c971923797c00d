// Runs a long history whose slices are chosen for it, for test/from_totals.sh to check. After a
// summary, it prints each time and state as its bits. With the argument `counted`, it runs a plan
// that's made with those counts instead.

import parareal { Options, Plan, Star }

fn main() {
  plan = match Env.args().first() else "" {
    "counted" => Plan.new(0.0, 31_415.9, 256, 195_313, 1250)
    else => Plan.from_totals(0.0, 31_415.9, fine_steps: 50_000_000, coarse_steps: 320_000)
  }

  outcome = parareal.integrate(plan, Star.nudged(0.01), rates, Options { tolerance: 1e-9 })
  :converged(history) = outcome else panic("there was no limit on rounds")
  cycles = parareal.find_cycles(plan, history.states, rates, light, level: 1.0)

  Console.print("{history.rounds} rounds, change {history.last_change.bits()}")
  Console.print("last radius {history.states[plan.slices][0].to_fixed(6)}")
  Console.print("{cycles.size} cycles, last period {cycles[cycles.size - 1].period.to_fixed(6)}")
  for boundary, state in history.states {
    Console.print("{history.times[boundary].bits()} {state.map(x => x.bits())}")
  }
}

fn rates(_time: F64, state: [F64; 3]) -> [F64; 3] { Star {}.rates(state) }

fn light(_time: F64, state: [F64; 3]) -> F64 { Star.luminosity(state) }
