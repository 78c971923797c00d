// Compares both readings with their plain versions, and with the serial run.

import ../../parareal { Cycle, Plan }
import ../support/answers { bits_of, numbers_in, states_after }
import ./plain_trace

// Every component depends on the time and on its neighbor, so a step taken out of place shows. The
// cubic term makes long steps blow up.
fn driven_ring<n>(time: F64, state: [F64; n]) -> [F64; n] {
  var rates = [0.0; n]
  for i in 0..n {
    rates[i] = (3.0 * time + F64(i)).sin() - 0.02 * state[(i + 1) % n].powi(3)
  }

  rates
}

// This has few values, so it often ties, and often lands on a level.
fn stepped<n>(time: F64, state: [F64; n]) -> F64 { (state[0] + 2.0 * (5.0 * time).sin()).round() }

fn printed(cycles: [Cycle]) -> Text { "{bits_of(cycles.map(numbers_in))}" }

fn expect_plain_states<n>(plan: Plan, states: [[F64; n]], times: [F64]) {
  points = plain_trace.points_of(plan, states, (t, y) => driven_ring(t, y))
  expected = ("{bits_of(plain_trace.states_at(points, (t, y) => driven_ring(t, y), times))}") catch e {
    "{e}"
  }

  actual = ("{bits_of(parareal.states_at(plan, states, (t, y) => driven_ring(t, y), times))}") catch e {
    "{e}"
  }

  expect actual == expected
}

fn expect_plain_cycles<n>(plan: Plan, states: [[F64; n]], level: F64) {
  points = plain_trace.points_of(plan, states, (t, y) => driven_ring(t, y))
  expected = printed(plain_trace.find_cycles(points, (t, y) => stepped(t, y), level)) catch e {
    "{e}"
  }

  actual = printed(
    parareal.find_cycles(plan, states, (t, y) => driven_ring(t, y), (t, y) => stepped(t, y), level)
  ) catch e {
    "{e}"
  }

  expect actual == expected
}

// Every point's time, and the floats on each side of those that are inside the history.
fn times_near_points<n>(plan: Plan, states: [[F64; n]]) -> List<F64> {
  last_time = plan.boundary_time(states.size - 1)
  plain_trace.points_of(plan, states, (t, y) => driven_ring(t, y)).flat_map(point => {
    [point.time.nextafter(last_time), point.time, point.time.nextafter(plan.start_time)]
  })
}

type Several = Int where 1 <= it <= 12
type Few = Int where 0 <= it <= 3

// A history that jumps at every boundary, and lacks its plan's last few.
data Sample {
  span: i8,
  steps: Several,
  first: i8,
  later: List<i8> where it.size <= 12,
  missing: Few,
}

fn Sample.plan(self) -> Plan {
  Plan.new(0.3, 0.3 + F64(@span) / 3.0, max(@later.size + @missing, 1), @steps, 1)
}

fn Sample.states(self) -> List<[F64; 2]> { ([@first] + @later).map(x => [F64(x) / 9.0, 0.5]) }

test "generated times give the plain states, together or alone" (sample: Sample, parts: List<u8>) {
  (plan, states) = (sample.plan(), sample.states())
  span = plan.boundary_time(states.size - 1) - plan.start_time
  times = parts.map(part => plan.start_time + span * F64(part) / 254.0)
  expect_plain_states(plan, states, times)
  for time in times { expect_plain_states(plan, states, [time]) }
  expect_plain_states(plan, states, times_near_points(plan, states))
}

test "generated histories give the plain cycles" (sample: Sample, level: Few) {
  expect_plain_cycles(sample.plan(), sample.states(), F64(level) / 2.0)
}

fn expect_plain_readings<n>(plan: Plan) {
  states = List.filled_by(plan.slices + 1, k => [F64(k % 2 * 6 - 3); n])
  expect_plain_states(plan, states, times_near_points(plan, states))
  expect_plain_cycles(plan, states, 0.0)
}

test "a model of any size gives the plain readings" {
  plan = Plan.new(0.5, 9.0, 7, 19, 1)
  expect_plain_readings<1>(plan)
  expect_plain_readings<9>(plan)
  expect_plain_readings<33>(plan)
}

test "a plan whose points share their times gives the plain readings" {
  (start_time, end_time) = each((2.0, 2.0), (0.0, 1e-322), (1.0, 1.0 + 1e-15), (1.0, 1.0 - 1e-15))
  expect_plain_readings<2>(Plan.new(start_time, end_time, 7, each(1, 5), 1))
}

test "through its settled slices, the trace is the serial run's at every step" (
  slices: Several,
  steps: Several,
  rounds: Several,
  is_backward: Bool,
) {
  end_time = if is_backward { -2.1 } else { 4.7 }
  plan = Plan.new(0.3, end_time, slices, steps, 1)
  states = states_after(plan, [0.5; 2], (t, y) => driven_ring(t, y), rounds)

  // This plan takes the same steps, and has a boundary after each.
  stepwise = Plan.new(0.3, end_time, slices * steps, 1, 1)
  serial = parareal.integrate_serially(stepwise, [0.5; 2], (t, y) => driven_ring(t, y))
  times = List.filled_by(min(rounds, slices) * steps + 1, k => stepwise.boundary_time(k))
  expect bits_of(parareal.states_at(plan, states, (t, y) => driven_ring(t, y), times))
    == bits_of(serial[..times.size])
}
