// Reads a long history's cycles and 100,000 of its states, for test/light_curve.sh to check. It
// prints each float as its bits, and logs how long each call took.

import parareal { Cycle, Plan, Star }
import ../test/support/answers { bits_of, converged, largest_gap, numbers_in }
import ../test/support/models { light, usual_star }
import ../test/support/usage

const observations = 100_000

fn main() {
  plan = Plan.new(0.0, 31_415.9, 1000, 50_000, 320)
  start = Star.nudged(0.01)
  history = converged(parareal.integrate(plan, start, usual_star))
  times = List.filled_by(observations, k => plan.end_time * (F64(k) / F64(observations - 1)))

  var stopwatch = Stopwatch.start()
  serial = parareal.integrate_serially(plan, start, usual_star)
  stopwatch.log_lap("serial")
  cycles = parareal.find_cycles(plan, history.states, usual_star, light, level: 1.0)
  stopwatch.log_lap("cycles")
  states = parareal.states_at(plan, history.states, usual_star, times)
  stopwatch.log_lap("states")

  Console.print("{cycles.size} cycles")
  Console.print("first {rounded(cycles[0], rise_places: 6)}")
  Console.print("last {rounded(cycles[cycles.size - 1], rise_places: 4)}")
  gap = largest_gap(states, parareal.states_at(plan, serial, usual_star, times))
  Console.print("near serial: {gap <= 1e-8}")
  print_failures(plan, history.states[..100], times[..9000].reversed())

  for bits in bits_of(cycles.map(numbers_in)) + bits_of(states) { Console.print("{bits}") }
}

fn rounded(cycle: Cycle, rise_places: Size) -> Text {
  middle = [cycle.period, cycle.lowest, cycle.highest].map(x => x.to_fixed(6)).join(" ")
  "{cycle.rise_time.to_fixed(rise_places)} {middle} {cycle.time_of_highest.to_fixed(2)}"
}

// Only the first slice gets far before it fails, so other threads meet their failures sooner.
fn print_failures(plan: Plan, states: [[F64; 3]], times: [F64]) {
  _ = parareal.find_cycles(plan, states, short_lived, light, level: 1.0) catch failure {
    Console.print("{failure}")
  }

  _ = parareal.states_at(plan, states, short_lived, [1.0, 31.2] + times) catch failure {
    Console.print("{failure}")
  }
}

fn short_lived(time: F64, state: [F64; 3]) -> [F64; 3] {
  if time < 31.0 { usual_star(time, state) } else { [F64.nan(); 3] }
}

data Stopwatch { began: MonotonicTime, cpu_micros: Int }

fn Stopwatch.start() -> Stopwatch {
  Stopwatch { began: Clock.monotonic(), cpu_micros: usage.cpu_micros() }
}

fn Stopwatch.log_lap(edit self, name: LogLine) {
  now = Stopwatch.start()
  Log.line(
    "{name} {(now.cpu_micros - @cpu_micros) / 1000} ms of CPU time, in {(now.began - @began).ms()} ms"
  )
  self = now
}
