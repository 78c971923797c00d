// Runs some histories with few steps and then with many, and prints the process's peak memory after
// each, in bytes, for test/memory.sh to compare.

import parareal { Options, Plan, Star }
import unix

fn main() {
  for steps_scale in [1, 200] {
    run_histories(steps_scale)
    :ok(_, _, peak) = Process.resource_usage() else panic("the peak memory is unknown")
    Console.print("{peak}")
  }
}

// Covers each way of taking steps: in lanes, alone, in the serial run and in both readings. The
// plans have enough coarse steps that their sweeps overlap their reruns.
fn run_histories(steps_scale: Int) {
  star = Star {}
  options = Options { tolerance: 0.0, max_rounds: 2 }
  long = Plan.new(0.0, 400.0, 100, 1000 * steps_scale, 160 * steps_scale)
  _ = parareal.integrate(long, Star.nudged(0.3), (_, state) => star.rates(state), options)
  serial = parareal.integrate_serially(long, Star.nudged(0.3), (_, state) => star.rates(state))

  times = List.filled_by(400, k => F64(k) + 0.9)
  _ = parareal.states_at(long, serial, (_, state) => star.rates(state), times)
  _ = parareal.find_cycles(long, serial, (_, state) => star.rates(state), velocity, level: 0.0)

  short = Plan.new(0.0, 1.0, 100, 100 * steps_scale, 160)
  _ = parareal.integrate(short, [1.0; 20], (_, state) => decay(state), options)
  _ = parareal.integrate(short, [1.0; 25], (_, state) => decay(state), options)
}

fn velocity(_time: F64, state: [F64; 3]) -> F64 { state[1] }

fn decay<n>(state: [F64; n]) -> [F64; n] {
  var rates = state
  for edit rate in rates { rate = -rate }
  rates
}
