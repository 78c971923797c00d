import ../../parareal { History, Options, Plan }
import ../support/answers { bits_of, converged }
import ../support/models { growth }

// A plan's slices, and the fine and coarse steps in each.
fn counts_of(plan: Plan) -> (Int, Int, Int) {
  (plan.slices, plan.fine_steps_per_slice, plan.coarse_steps_per_slice)
}

fn after_every_round(plan: Plan) -> History<1> {
  converged(parareal.integrate(plan, [1.0], growth, Options { tolerance: 0.0 }))
}

fn last_state(plan: Plan, places: Size) -> Text {
  after_every_round(plan).states[plan.slices][0].to_fixed(places)
}

test "a small coarse total is the number of slices" {
  plan = Plan.from_totals(0.0, 4.0, fine_steps: 8, coarse_steps: 4)
  expect counts_of(plan) == (4, 2, 1) and last_state(plan, 5) == "54.52302"
}

test "a total is rounded up, and the history is that of a plan with those counts" {
  plan = Plan.from_totals(0.0, 4.0, 10, 4)
  expect counts_of(plan) == (4, 3, 1) and last_state(plan, 5) == "54.58111"

  (chosen, counted) = (after_every_round(plan), after_every_round(Plan.new(0.0, 4.0, 4, 3, 1)))
  expect chosen.times.map(time => time.bits()) == counted.times.map(time => time.bits())
  expect bits_of(chosen.states) == bits_of(counted.states)
}

test "a plan from totals may run backward, or span no time" {
  backward = Plan.from_totals(4.0, 0.0, 7, 3)
  expect counts_of(backward) == (3, 3, 1) and last_state(backward, 8) == "0.01835023"

  still = Plan.from_totals(2.0, 2.0, 7, 3)
  expect counts_of(still) == (3, 3, 1) and after_every_round(still).states == List.filled(4, [1.0])
}

test "the fine total may be the smaller one" {
  plan = Plan.from_totals(0.0, 4.0, 5, 12)
  expect counts_of(plan) == (5, 1, 3) and last_state(plan, 5) == "54.21396"
}

test "one coarse step makes one slice" {
  plan = Plan.from_totals(0.0, 1.0, 1000, 1)
  expect counts_of(plan) == (1, 1000, 1) and last_state(plan, 6) == "2.718282"
}

test "the slices stop growing at 256" {
  expect counts_of(Plan.from_totals(0.0, 1.0, 1000, 255)) == (255, 4, 1)
  expect counts_of(Plan.from_totals(0.0, 1.0, 1000, 256)) == (256, 4, 1)
  expect counts_of(Plan.from_totals(0.0, 1.0, 1000, 257)) == (256, 4, 2)
  expect counts_of(Plan.from_totals(0.0, 1.0, 50_000_000, 320_000)) == (256, 195_313, 1250)
  expect counts_of(Plan.from_totals(0.0, 1.0, 1 << 52, 1 << 52)) == (256, 1 << 44, 1 << 44)
}

test "a total below one is refused, even if the other is too large" {
  (bad, other) = (each(0, -5, Int.min_value()), each(4, 0, Int.max_value()))
  expect Plan.from_totals(0.0, 1.0, bad, other) fails :count_below_one
  expect Plan.from_totals(0.0, 1.0, other, bad) fails :count_below_one
}

test "a time that isn't finite is refused, whatever the totals are" {
  (bad, total) = (each(F64.nan(), F64.infinity()), each(0, 4, Int.max_value()))
  expect Plan.from_totals(0.0, bad, total, total) fails :time_not_finite
  expect Plan.from_totals(bad, 1.0, total, total) fails :time_not_finite
  expect Plan.from_totals(-F64.max_value(), F64.max_value(), total, total) fails :time_not_finite
}

test "a total may be at most 2^52 once it's rounded up" {
  expect counts_of(Plan.from_totals(0.0, 1.0, 1 << 52, 4)) == (4, 1 << 50, 1)

  (large, other) = each(
    (1 << 52, 3),
    (Int.max_value(), 4),
    ((1 << 52) + 1, 1 << 52),
    (Int.max_value(), Int.max_value()),
  )
  expect Plan.from_totals(0.0, 1.0, large, other) fails :too_many_steps
  expect Plan.from_totals(0.0, 1.0, other, large) fails :too_many_steps
}
