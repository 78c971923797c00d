fn boundary_times(plan: Plan) -> List<F64> {
  List.filled_by(plan.slices + 1, k => plan.boundary_time(k))
}

test "slices are equally long, forward or backward in time" {
  expect boundary_times(Plan.new(1.0, 3.0, 4, 8, 2)) == [1.0, 1.5, 2.0, 2.5, 3.0]
  expect boundary_times(Plan.new(3.0, 1.0, 2, 8, 2)) == [3.0, 2.0, 1.0]
}

test "both integrators' steps fill a slice" {
  plan = Plan.new(1.0, 3.0, 4, 8, 2)
  expect fine_grid(plan)
    == Grid { start_time: 1.0, end_time: 3.0, step_size: 0.0625, slices: 4, steps_per_slice: 8 }
  expect coarse_grid(plan)
    == Grid { start_time: 1.0, end_time: 3.0, step_size: 0.25, slices: 4, steps_per_slice: 2 }
}

test "boundaries rise from exactly the start to exactly the end" (
  start: i16,
  length: u16,
  slices: u8,
  steps: u8,
) {
  start_time = F64(start) / 7.0
  end_time = start_time + F64(length) / 3.0
  times = boundary_times(Plan.new(start_time, end_time, Int(slices) + 1, Int(steps) + 1, 1))
  expect times[0] == start_time and times[times.size - 1] == end_time
  for k in 1..times.size { expect times[k - 1] <= times[k] }
}

test "times that aren't finite are refused" {
  bad = each(F64.nan(), F64.infinity(), -F64.infinity())
  expect Plan.new(bad, 1.0, 1, 1, 1) fails :time_not_finite
  expect Plan.new(0.0, bad, 1, 1, 1) fails :time_not_finite
  expect Plan.new(-F64.max_value(), F64.max_value(), 1, 1, 1) fails :time_not_finite
}

test "counts below one are refused" {
  bad = each(0, -1, Int.min_value())
  expect Plan.new(0.0, 1.0, bad, 1, 1) fails :count_below_one
  expect Plan.new(0.0, 1.0, 1, bad, 1) fails :count_below_one
  expect Plan.new(0.0, 1.0, 1, 1, bad) fails :count_below_one
}

test "a plan has at most 2^52 steps" {
  expect Plan.new(0.0, 1.0, 4, 1 << 50, 1 << 50) succeeds
  expect Plan.new(0.0, 1.0, 4, (1 << 50) + 1, 1) fails :too_many_steps
  expect Plan.new(0.0, 1.0, 4, 1, (1 << 50) + 1) fails :too_many_steps
  expect Plan.new(0.0, 1.0, Int.max_value(), Int.max_value(), 1) fails :too_many_steps
}

fn refusal_of(make: fn() -> Plan fails PlanError) -> Text {
  _ = make() catch failure { return "{failure}" }
  "none"
}

test "each refusal says what a plan needs" {
  expect refusal_of(() => Plan.new(0.0, F64.infinity(), 1, 1, 1))
    == "the start time, the end time and their difference must be finite"
  expect refusal_of(() => Plan.from_totals(0.0, 1.0, 0, 1))
    == "a plan needs at least one slice, and one step of each kind in a slice"
  expect refusal_of(() => Plan.new(0.0, 1.0, 2, 1 << 52, 1))
    == "a plan can have at most 2^52 steps of each kind"
}

test "rounding never carries the last step past the end" {
  (start_time, end_time) = each((0.0, 0.1), (0.3, 7.0), (-1e9, 0.7), (0.7, -3.1), (0.0, 1e-322))
  plan = Plan.new(start_time, end_time, each(1..=7), each(1..=13), 3)
  for grid in [fine_grid(plan), coarse_grid(plan)] {
    last_time = grid.time_after(F64(grid.steps_before(plan.slices)))
    expect min(start_time, end_time) <= last_time <= max(start_time, end_time)
    expect (last_time - end_time).abs() <= 1e-15 * (end_time - start_time).abs() + 1e-321
  }
}

test "any plan's steps run from its start to its end, to within rounding, and no further" (
  start_time: F64,
  end_time: F64,
  slices: Count,
  steps: Count,
) {
  if not (end_time - start_time).is_finite() { return }

  plan = Plan.new(start_time, end_time, slices, min(steps, max_steps / slices), 1)
  for grid in [fine_grid(plan), coarse_grid(plan)] {
    count = F64(grid.steps_before(slices))
    last_time = grid.time_after(count)
    expect grid.time_after(0.0) == start_time
    expect min(start_time, end_time) <= last_time <= max(start_time, end_time)

    // The step rounds, even to zero if it's tiny, and so does the time.
    rounding = 2e-15 * (end_time - start_time).abs() + 1e-323 * count + 3e-16 * end_time.abs()
    expect (last_time - end_time).abs() <= rounding
  }
}
