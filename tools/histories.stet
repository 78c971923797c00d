// Prints several runs in full, with each float as its bits, for test/threads.sh to compare.

import parareal { Options, Outcome, Plan, Star }

fn main() {
  star = Star {}
  start = Star.nudged(0.3)

  long = Plan.new(0.0, 12_000.0, 403, 10_000, 300)
  print("converged", parareal.integrate(long, start, (_, state) => star.rates(state)))

  two_rounds = Options { max_rounds: 2 }
  print("stopped", parareal.integrate(long, start, (_, state) => star.rates(state), two_rounds))

  reckless = Plan.new(0.0, 4000.0, 150, 2000, 20)
  print("collapsing forecast", parareal.integrate(reckless, start, (_, state) => star.rates(state)))

  short = Plan.new(-3.0, 100.0, 37, 2000, 10)
  every_round = Options { tolerance: 0.0 }
  print("every round", parareal.integrate(short, [1.0, 0.0], pendulum, every_round))
}

fn pendulum(time: F64, state: [F64; 2]) -> [F64; 2] {
  [state[1], 0.5 * time.cos() - state[0].sin() - 0.1 * state[1]]
}

fn print<n>(name: Str, outcome: Outcome<n>) {
  (ending, history) = match outcome {
    :converged(history) => ("converged", history)
    :stopped_early(history) => ("stopped early", history)
  }

  Console.print(
    "{name}: {ending} after {history.rounds} rounds, change {history.last_change.bits()}"
  )
  for boundary, state in history.states {
    Console.print("{history.times[boundary].bits()} {state.map(x => x.bits())}")
  }
}
