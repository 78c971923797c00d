// Runs some histories with few steps and then with many, and prints the process's peak memory after
// each, in bytes, for test/memory.sh to compare.

import parareal { Options, Plan, Star }
import ../test/support/models { decay, usual_star }
import ../test/support/usage

fn main() {
  for steps_scale in [1, 200] {
    run_histories(steps_scale)
    Console.print("{usage.peak_bytes()}")
  }
}

// Covers each way of taking steps: in lanes, alone, in the serial run and in both readings. The
// plans have enough coarse steps that their sweeps overlap their reruns.
fn run_histories(steps_scale: Int) {
  options = Options { tolerance: 0.0, max_rounds: 2 }
  long = Plan.new(0.0, 400.0, 100, 1000 * steps_scale, 160 * steps_scale)
  _ = parareal.integrate(long, Star.nudged(0.3), usual_star, options)
  serial = parareal.integrate_serially(long, Star.nudged(0.3), usual_star)

  times = List.filled_by(400, k => F64(k) + 0.9)
  _ = parareal.states_at(long, serial, usual_star, times)
  _ = parareal.find_cycles(long, serial, usual_star, velocity, level: 0.0)

  short = Plan.new(0.0, 1.0, 100, 100 * steps_scale, 160)
  _ = parareal.integrate(short, [1.0; 20], (_, state) => decay(state), options)
  _ = parareal.integrate(short, [1.0; 25], (_, state) => decay(state), options)
}

fn velocity(_time: F64, state: [F64; 3]) -> F64 { state[1] }
