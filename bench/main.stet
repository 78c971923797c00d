// Times one of the histories that the package is tuned on, as a caller would run it. The digest
// covers every bit of the answer, so two builds can be compared by their output.

import math { tau }
import parareal { Outcome, Plan, Star }

const fine_steps_per_cycle = 10_000
const shells = 10

fn main() -> u8 {
  name = Env.args().first() else ""
  star = Star {}
  began = Clock.monotonic()
  match name {
    "long" => {
      plan = plan_of(cycles: 20_000, slices: 4000, coarse_steps_per_cycle: 64)
      report(parareal.integrate(plan, Star.nudged(0.01), (_, state) => star.rates(state)))
    }
    "few" => {
      plan = plan_of(cycles: 5000, slices: 100, coarse_steps_per_cycle: 64)
      report(parareal.integrate(plan, Star.nudged(0.01), (_, state) => star.rates(state)))
    }
    "chain" => {
      plan = plan_of(cycles: 5000, slices: 1000, coarse_steps_per_cycle: 128)
      report(parareal.integrate(plan, chain_start(), chain_rates))
    }
    else => {
      Log.line("usage: bench long|few|chain")
      return 2
    }
  }

  Log.line("{(Clock.monotonic() - began).ms()} ms")
  0
}

fn plan_of(cycles: Int, slices: Int, coarse_steps_per_cycle: Int) -> Plan {
  Plan.new(
    start_time: 0.0,
    end_time: tau * F64(cycles),
    slices,
    fine_steps_per_slice: cycles / slices * fine_steps_per_cycle,
    coarse_steps_per_slice: cycles / slices * coarse_steps_per_cycle,
  )
}

// A chain's state is each shell's displacement, and then each one's velocity. It starts with a push
// on the outermost.
fn chain_start() -> [F64; 2 * shells] {
  var state = [0.0; 2 * shells]
  state[2 * shells - 1] = 0.1
  state
}

// Each shell is pulled by its neighbors, with a weak cubic force and light damping. The core
// doesn't move, and the surface is free.
fn chain_rates(_time: F64, state: [F64; 2 * shells]) -> [F64; 2 * shells] {
  var rates = [0.0; 2 * shells]
  for i in 0..shells {
    here = state[i]
    below = if i > 0 { state[i - 1] } else { 0.0 }
    above = if i < shells - 1 { state[i + 1] } else { here }
    velocity = state[shells + i]
    rates[i] = velocity
    rates[shells + i] =
      0.25 * (below - 2.0 * here + above) - 0.01 * here * here * here - 0.0001 * velocity
  }

  rates
}

fn report<n>(outcome: Outcome<n>) {
  :converged(history) = outcome else panic("there was no limit on rounds")
  var digest = history.last_change.bits()
  for state in history.states {
    for x in state {
      digest = (digest.rotate_left(5) ^ x.bits()) *% 0x9e37_79b9_7f4a_7c15
    }
  }

  Console.print("{history.rounds.with_noun("round", "rounds")}, digest {digest.hex(16)}")
}
