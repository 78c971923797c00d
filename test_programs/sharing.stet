// Runs a history for each of the engine's parallel loops, and prints the percentage of its CPU time
// that was spent off the caller's thread, for test/sharing.sh to check.

import parareal { Options, Plan, Star }
import unix
import ../test/support/models { usual_star }
import ../test/support/usage

fn main() {
  // Each band is one group of lanes, so the bands have to run side by side.
  print_share("bands", slices: 72, fine_steps: 400_000, part_defined: 1.0, may_group_slices: true)

  // Only the first band has any states, so its own slices have to be shared out.
  print_share("groups", slices: 800, fine_steps: 150_000, part_defined: 0.2, may_group_slices: true)
  print_share("slices", slices: 800, fine_steps: 20_000, part_defined: 0.2, may_group_slices: false)

  // The times are all in the first few slices, so it's those that have to be shared out.
  plan = Plan.new(0.0, 800.0, 800, 400_000, 1)
  states = List.filled(801, Star.nudged(0.1))
  times = List.filled_by(40, k => F64(k) + 0.9)
  print_share_of("states", () => { _ = parareal.states_at(plan, states, usual_star, times) })
  print_share_of("cycles", () => {
    _ = parareal.find_cycles(plan, states[..=40], usual_star, (_, state) => state[1], level: 0.0)
  })
}

// The star has no rates after `part_defined` of the plan.
fn print_share(name: Str, slices: Int, fine_steps: Int, part_defined: F64, may_group_slices: Bool) {
  plan = Plan.new(0.0, F64(slices), slices, fine_steps, 10)
  last_time = part_defined * plan.end_time
  options = Options { tolerance: 0.0, max_rounds: 2, may_group_slices }

  print_share_of(name, () => {
    _ = parareal.integrate(plan, Star.nudged(0.1), (time, state) => {
      if time <= last_time { usual_star(time, state) } else { [F64.nan(); 3] }
    }, options)
  })
}

fn print_share_of<E>(name: Str, work: fn() fails E) fails E {
  (all_before, own_before) = cpu_times()
  work()
  (all_after, own_after) = cpu_times()
  (all, own) = (all_after - all_before, own_after - own_before)
  Console.print("{name} {100 * (all - own) / all}")
}

// The microseconds that all threads have used, and that this one has.
fn cpu_times() -> (Int, Int) { (usage.cpu_micros(), Process.read_clock(:thread) / 1000) }
