type Few = Int where 1 <= it <= 9

test "a boundary's point has the boundary's own time" (
  start: i8,
  end: i8,
  slices: Few,
  steps: Few,
) {
  plan = Plan.new(F64(start) / 7.0, F64(end) / 3.0, slices, steps, 1)
  states = List.filled(slices + 1, [0.0])
  whole = Trace.new(plan, states)
  for k in 0..=slices {
    expect whole.time_of(k * steps).bits() == plan.boundary_time(k).bits()
  }
}

test "a trace covers the times from its start to its last boundary, and no others" {
  (start_time, end_time) = each((1.0, 5.0), (5.0, 1.0))
  states = [[0.0]; 3]
  half = Trace.new(Plan.new(start_time, end_time, 4, 2, 1), states)
  expect half.covers(start_time) and half.covers(3.0) and half.covers((start_time + 3.0) / 2.0)

  before_start = start_time.nextafter(2.0 * start_time - end_time)
  past_last = F64(3).nextafter(end_time)
  expect not half.covers(each(before_start, past_last, F64.nan(), F64.infinity(), -F64.infinity()))
}

test "a time takes the last point that isn't past it, forward or backward" {
  (start_time, end_time) = each((0.0, 0.1), (0.3, 7.0), (0.7, -3.1))
  states = [[0.0]; 4]
  whole = Trace.new(Plan.new(start_time, end_time, 3, 7, 1), states)
  expect whole.point_for(start_time) == 0
  for point in 1..=21 {
    expect whole.point_for(whole.time_of(point)) == point
    expect whole.point_for(whole.time_of(point).nextafter(start_time)) == point - 1
  }
}

test "a time that several points share takes the last of them" {
  states = [[0.0]; 3]
  expect Trace.new(Plan.new(1.0, 1.0, 4, 5, 1), states).point_for(1.0) == 10

  // Floats are 2 apart here, so the first five points round to the start.
  expect Trace.new(Plan.new(1e16, 1e16 + 4.0, 2, 9, 1), states).point_for(1e16) == 4
}

test "a point is found among 2^52" {
  states = [[0.0]; 3]
  whole = Trace.new(Plan.new(0.0, 1.0, 2, 1 << 51, 1), states)
  expect whole.point_for(0.75) == 3 << 50
  expect whole.point_for(1.0) == 1 << 52
}
