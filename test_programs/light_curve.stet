// Reads a long history's cycles and 100,000 of its states, for test/light_curve.sh to check. It
// prints each float as its bits, and logs how long each call took.

import parareal { Cycle, Plan, Star }
import unix

const observations = 100_000

fn main() {
  plan = Plan.new(0.0, 31_415.9, 1000, 50_000, 320)
  start = Star.nudged(0.01)
  :converged(history) =
    parareal.integrate(plan, start, rates) else panic("there was no limit on rounds")
  times = List.filled_by(observations, k => plan.end_time * (F64(k) / F64(observations - 1)))

  var stopwatch = Stopwatch.start()
  serial = parareal.integrate_serially(plan, start, rates)
  stopwatch.log_lap("serial")
  cycles = parareal.find_cycles(plan, history.states, rates, light, level: 1.0)
  stopwatch.log_lap("cycles")
  states = parareal.states_at(plan, history.states, rates, times)
  stopwatch.log_lap("states")

  Console.print("{cycles.size} cycles")
  Console.print("first {rounded(cycles[0], rise_places: 6)}")
  Console.print("last {rounded(cycles[cycles.size - 1], rise_places: 4)}")
  Console.print("near serial: {are_near(states, parareal.states_at(plan, serial, rates, times))}")
  print_failures(plan, history.states[..100], times[..9000].reversed())

  for cycle in cycles {
    numbers = [cycle.rise_time, cycle.period, cycle.lowest, cycle.highest, cycle.time_of_highest]
    Console.print("{numbers.map(x => x.bits())}")
  }

  for state in states { Console.print("{state.map(x => x.bits())}") }
}

fn rates(_time: F64, state: [F64; 3]) -> [F64; 3] { Star {}.rates(state) }

fn light(_time: F64, state: [F64; 3]) -> F64 { Star.luminosity(state) }

fn rounded(cycle: Cycle, rise_places: Size) -> Text {
  middle = [cycle.period, cycle.lowest, cycle.highest].map(x => x.to_fixed(6)).join(" ")
  "{cycle.rise_time.to_fixed(rise_places)} {middle} {cycle.time_of_highest.to_fixed(2)}"
}

fn are_near(states: [[F64; 3]], others: [[F64; 3]]) -> Bool {
  for k, state in states {
    for i in 0..3 {
      if not ((state[i] - others[k][i]).abs() <= 1e-8) { return false }
    }
  }

  true
}

// Only the first slice gets far before it fails, so other threads meet their failures sooner.
fn print_failures(plan: Plan, states: [[F64; 3]], times: [F64]) {
  _ = parareal.find_cycles(plan, states, short_lived, light, level: 1.0) catch failure {
    Console.print("{failure}")
  }

  _ = parareal.states_at(plan, states, short_lived, [1.0, 31.2] + times) catch failure {
    Console.print("{failure}")
  }
}

fn short_lived(time: F64, state: [F64; 3]) -> [F64; 3] {
  if time < 31.0 { rates(time, state) } else { [F64.nan(); 3] }
}

data Stopwatch { began: MonotonicTime, cpu_micros: Int }

fn Stopwatch.start() -> Stopwatch {
  :ok(user, system, _) = Process.resource_usage() else panic("the CPU time is unknown")
  Stopwatch { began: Clock.monotonic(), cpu_micros: user + system }
}

fn Stopwatch.log_lap(edit self, name: LogLine) {
  now = Stopwatch.start()
  Log.line(
    "{name} {(now.cpu_micros - @cpu_micros) / 1000} ms of CPU time, in {(now.began - @began).ms()} ms"
  )
  self = now
}
