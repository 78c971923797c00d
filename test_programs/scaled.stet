// Prints two long runs that need a scale in order to settle, with each float as its bits, for
// test/scaled.sh to check.

import parareal { Options, Outcome, Plan, Star }

fn main() {
  plan = Plan.new(0.0, 31_415.9, 1000, 50_000, 320)
  options = Options { tolerance: 1e-9 }

  quiet = Star { heat_exchange: -0.0001 }
  print(
    "quiet star",
    parareal.integrate(plan, Star.nudged(1e-8), (_, state) => quiet.rates(state), options, [
      none,
      1.0,
      none,
    ]),
  )

  print("rounding", parareal.integrate(plan, [1.0, 0.01, 1.0, 0.0], with_rounding, options, [
    none,
    none,
    none,
    1.0,
  ]))
}

// The usual star, and a fourth component that's zero but for rounding.
fn with_rounding(_time: F64, state: [F64; 4]) -> [F64; 4] {
  [radius, velocity, heat, _] = state
  rates = Star {}.rates([radius, velocity, heat])
  [rates[0], rates[1], rates[2], (radius * 0.1 + velocity * 0.1) - (radius + velocity) * 0.1]
}

fn print<n>(name: Str, outcome: Outcome<n>) {
  :converged(history) = outcome else panic("there was no limit on rounds")
  Console.print("{name}: {history.rounds} rounds, change {history.last_change.bits()}")
  for state in history.states { Console.print("{state.map(x => x.bits())}") }
}
