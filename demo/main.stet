// Follows a star through thousands of cycles on all cores, then does the same on one to compare.
// The optional argument is the number of cycles.

import math { tau }
import parareal { Plan, Star }

const cycles_per_slice = 5
const fine_steps_per_cycle = 10_000
const coarse_steps_per_cycle = 64

fn main() -> u8 {
  cycles = requested_cycles() else {
    Log.line("usage: demo [CYCLES], where CYCLES is a positive multiple of {cycles_per_slice}")
    return 2
  }

  star = Star {}
  start = Star.nudged(0.01)
  plan = Plan.new(
    start_time: 0.0,
    end_time: tau * F64(cycles),
    slices: cycles / cycles_per_slice,
    fine_steps_per_slice: cycles_per_slice * fine_steps_per_cycle,
    coarse_steps_per_slice: cycles_per_slice * coarse_steps_per_cycle,
  )

  steps = plan.slices * plan.fine_steps_per_slice
  Console.print("{steps.with_commas()} fine steps, in {plan.slices.with_noun("slice", "slices")}")

  began = Clock.monotonic()
  history = match parareal.integrate(plan, start, (_, state) => star.rates(state)) {
    :converged(history) => history
    :stopped_early(_) => panic("there was no limit on rounds")
  }

  finished = Clock.monotonic()
  Console.print(
    "parareal: {(finished - began).ms()} ms, {history.rounds.with_noun("round", "rounds")}"
  )

  serial = parareal.integrate_serially(plan, start, (_, state) => star.rates(state))
  Console.print("serial:   {(Clock.monotonic() - finished).ms()} ms")
  Console.print("largest difference: {largest_difference(history.states, serial).to_fixed(15)}")

  Console.print("\nThe star's light, for one more cycle:")
  print_light_curve(star, history.states[plan.slices])
  0
}

fn requested_cycles() -> Int? {
  args = Env.args()
  if args.is_empty() { return 5000 }
  [arg] = args else return none
  cycles = try arg.to_int()
  if cycles > 0 and cycles % cycles_per_slice == 0 { cycles } else { none }
}

fn largest_difference(a: [[F64; 3]], b: [[F64; 3]]) -> F64 {
  var largest = 0.0
  for boundary in 0..a.size {
    for i in 0..3 {
      largest = max(largest, (a[boundary][i] - b[boundary][i]).abs())
    }
  }

  largest
}

// A history keeps only its boundaries. To see the detail after one, run a short plan from its
// state.
fn print_light_curve(star: Star, start: [F64; 3]) {
  plan = Plan.new(0.0, tau, slices: 16, fine_steps_per_slice: 100, coarse_steps_per_slice: 1)
  for state in parareal.integrate_serially(plan, start, (_, state) => star.rates(state)) {
    light = Star.luminosity(state)
    Console.print("{light.to_fixed(3)} {"*".repeat((light * 40.0).to_int_clamped(0, 72))}")
  }
}
