fn spring(_time: F64, state: [F64; 2]) -> [F64; 2] { [state[1], -state[0]] }

// Steady growth, in a model that has no answer after a given time.
fn undefined_after(last_time: F64, time: F64) -> [F64; 1] {
  [if time > last_time { F64.nan() } else { 1.0 }]
}

test "a serial run follows a spring's exact motion" {
  plan = Plan.new(2.0, 22.0, 10, 500, 1)
  states = integrate_serially(plan, [1.0, 0.0], spring)
  expect states.size == 11
  for boundary, state in states {
    elapsed = plan.boundary_time(boundary) - 2.0
    expect (state[0] - elapsed.cos()).abs() < 1e-10 and (state[1] + elapsed.sin()).abs() < 1e-10
  }
}

test "a serial run ends in the same state however it's sliced" {
  slices = each(2, 3, 20, 60)
  driven = integrate_serially(Plan.new(0.1, 7.0, slices, 60 / slices, 1), [1.0], (t, y) => [
    t.sin() - y[0],
  ])
  whole = integrate_serially(Plan.new(0.1, 7.0, 1, 60, 1), [1.0], (t, y) => [t.sin() - y[0]])
  expect driven[slices] == whole[1]
}

test "a serial run names the first boundary that isn't finite" {
  plan = Plan.new(0.0, 8.0, 8, 4, 1)
  expect integrate_serially(plan, [1.0, F64.infinity()], spring) fails NotFinite { boundary: 0 }
  expect integrate_serially(plan, [0.0], (time, _) => undefined_after(4.5, time)) fails NotFinite {
    boundary: 5,
  }
}
