// Follows a star through thousands of cycles on all cores, then does the same on one to compare.
// The optional argument is the number of cycles.

import math { tau }
import parareal { Plan, Star }

const cycles_per_slice = 5
const fine_steps_per_cycle = 10_000
const coarse_steps_per_cycle = 64
const rows_per_cycle = 16

fn main() -> u8 {
  cycles = requested_cycles() else {
    Log.line("usage: demo [CYCLES], where CYCLES is a positive multiple of {cycles_per_slice}")
    return 2
  }

  star = Star {}
  start = Star.nudged(0.01)
  plan = Plan.new(
    start_time: 0.0,
    end_time: tau * F64(cycles),
    slices: cycles / cycles_per_slice,
    fine_steps_per_slice: cycles_per_slice * fine_steps_per_cycle,
    coarse_steps_per_slice: cycles_per_slice * coarse_steps_per_cycle,
  )

  steps = plan.slices * plan.fine_steps_per_slice
  Console.print("{steps.with_commas()} fine steps, in {plan.slices.with_noun("slice", "slices")}")

  began = Clock.monotonic()
  history = match parareal.integrate(plan, start, (_, state) => star.rates(state)) {
    :converged(history) => history
    :stopped_early(_) => panic("there was no limit on rounds")
  }

  finished = Clock.monotonic()
  Console.print(
    "parareal: {(finished - began).ms()} ms, {history.rounds.with_noun("round", "rounds")}"
  )

  serial = parareal.integrate_serially(plan, start, (_, state) => star.rates(state))
  Console.print("serial:   {(Clock.monotonic() - finished).ms()} ms")
  Console.print("largest difference: {largest_difference(history.states, serial).to_fixed(15)}")

  print_last_cycle(star, plan, history.states)
  0
}

fn requested_cycles() -> Int? {
  args = Env.args()
  if args.is_empty() { return 5000 }
  [arg] = args else return none
  cycles = try arg.to_int()
  if cycles > 0 and cycles % cycles_per_slice == 0 { cycles } else { none }
}

fn largest_difference(a: [[F64; 3]], b: [[F64; 3]]) -> F64 {
  var largest = 0.0
  for boundary in 0..a.size {
    for i in 0..3 {
      largest = max(largest, (a[boundary][i] - b[boundary][i]).abs())
    }
  }

  largest
}

// A cycle begins each time that the star's light rises to its resting value.
fn print_last_cycle(star: Star, plan: Plan, states: [[F64; 3]]) {
  cycles = parareal.find_cycles(plan, states, (_, state) => star.rates(state), light_of, level: 1.0)
  cycle = cycles.last() else panic("even one slice has whole cycles")
  Console.print("\nThe star's light, in the last of its {cycles.size.with_commas()} whole cycles:")
  range = "{cycle.lowest.to_fixed(6)} to {cycle.highest.to_fixed(6)}"
  Console.print("period {cycle.period.to_fixed(6)}, range {range}")

  // The last row is one short of the next rise, which belongs to the next cycle.
  times = List.filled_by(rows_per_cycle, row => {
    cycle.rise_time + cycle.period * F64(row) / F64(rows_per_cycle)
  })

  for state in parareal.states_at(plan, states, (_, state) => star.rates(state), times) {
    light = Star.luminosity(state)
    Console.print("{light.to_fixed(3)} {"*".repeat((light * 40.0).to_int_clamped(0, 72))}")
  }
}

fn light_of(_time: F64, state: [F64; 3]) -> F64 { Star.luminosity(state) }
