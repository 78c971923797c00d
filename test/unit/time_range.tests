// A model may have no answer outside its plan, as when it reads from a table of measurements.

import ../../engine/bands
import ../../parareal { Options, Plan }

// A driven spring. It panics where it has no answer, since a NaN would go unseen in a round that's
// begun and then dropped.
fn spring_within<n>(plan: Plan, time: F64, state: [F64; n]) -> [F64; n] {
  (earliest, latest) = (min(plan.start_time, plan.end_time), max(plan.start_time, plan.end_time))
  if not (earliest <= time <= latest) { panic("asked about time {time}") }

  var rates = [0.0; n]
  (rates[0], rates[1]) = (state[1], time - state[0])
  rates
}

fn expect_within<n>(plan: Plan, options: Options) {
  expect parareal.integrate(plan, [1.0; n], (time, state) => {
    spring_within(plan, time, state)
  }, options) succeeds
}

// A plan with enough coarse steps that its sweeps overlap its reruns.
fn overlapping_plan(start_time: F64, end_time: F64, slices: Int, fine_steps: Int) -> Plan {
  plan = Plan.new(start_time, end_time, slices, fine_steps, 16_000 / slices)
  expect bands.schedule_for<2>(plan, true).lead > 0
  plan
}

type Slices = Int where 1 <= it <= 150
type FineSteps = Int where 3 <= it <= 70
type Rounds = Int where 0 <= it <= 3

test "overlapping sweeps never ask about a time outside the plan" (
  start: i8,
  end: i8,
  slices: Slices,
  fine_steps: FineSteps,
  max_rounds: Rounds,
  may_group_slices: Bool,
) {
  plan = overlapping_plan(F64(start) / 7.0, F64(end) / 3.0, slices, fine_steps)
  expect_within<2>(plan, Options { tolerance: 0.0, max_rounds, may_group_slices })
}

test "nor does a round that's begun and then dropped, in any kind of lane" {
  (start_time, end_time) = each((0.3, 7.0), (0.7, -3.1))
  plan = overlapping_plan(start_time, end_time, each(5, 37, 70), 53)
  converges_at_once = Options { tolerance: F64.infinity() }
  expect_within<2>(plan, converges_at_once)
  expect_within<9>(plan, converges_at_once)
}

test "nor do the last rounds, in which some bands have no slices" {
  plan = overlapping_plan(0.0, 0.1, each(1..=5), 7)
  expect_within<2>(plan, Options { tolerance: 0.0 })
}
