// Prints two long runs that need a scale in order to settle, with each float as its bits, for
// test/scaled.sh to check.

import parareal { Options, Plan, Star }
import ../test/support/answers { in_full }

fn main() {
  plan = Plan.new(0.0, 31_415.9, 1000, 50_000, 320)
  options = Options { tolerance: 1e-9 }

  star = Star { heat_exchange: -0.0001 }
  quiet =
    parareal.integrate(plan, Star.nudged(1e-8), (_, y) => star.rates(y), options, [none, 1.0, none])
  Console.print("quiet star: {in_full(quiet)}")

  start = [1.0, 0.01, 1.0, 0.0]
  rounding = parareal.integrate(plan, start, with_rounding, options, [none, none, none, 1.0])
  Console.print("rounding: {in_full(rounding)}")
}

// The usual star, and a fourth component that's zero but for rounding.
fn with_rounding(_time: F64, state: [F64; 4]) -> [F64; 4] {
  [radius, velocity, heat, _] = state
  rates = Star {}.rates([radius, velocity, heat])
  [rates[0], rates[1], rates[2], (radius * 0.1 + velocity * 0.1) - (radius + velocity) * 0.1]
}
