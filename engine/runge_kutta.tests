// A forced pendulum, in which a slip in any stage's time or state shows.
fn frictionless_pendulum(time: F64, state: [F64; 2]) -> [F64; 2] {
  [state[1], time.cos() - state[0].sin()]
}

// The textbook's step, as it's printed.
fn plain_step(t: F64, y: [F64; 2], h: F64) -> [F64; 2] {
  a = frictionless_pendulum(t, y)
  b = frictionless_pendulum(t + h / 2.0, [y[0] + h / 2.0 * a[0], y[1] + h / 2.0 * a[1]])
  c = frictionless_pendulum(t + h / 2.0, [y[0] + h / 2.0 * b[0], y[1] + h / 2.0 * b[1]])
  d = frictionless_pendulum(t + h, [y[0] + h * c[0], y[1] + h * c[1]])
  [
    y[0] + h * (a[0] + 2.0 * b[0] + 2.0 * c[0] + d[0]) / 6.0,
    y[1] + h * (a[1] + 2.0 * b[1] + 2.0 * c[1] + d[1]) / 6.0,
  ]
}

test "a slice is the textbook's steps, to within rounding" (slice: u8, angle: i8, speed: i8) {
  grid = Grid { start_time: -3.0, end_time: 176.2, step_size: 0.1, slices: 256, steps_per_slice: 7 }
  start = [F64(angle) / 64.0, F64(speed) / 64.0]

  var plain = start
  for step in 0..7 {
    plain = plain_step(-3.0 + 0.1 * F64(7 * Int(slice) + step), plain, 0.1)
  }

  end = cross_slice(grid, Int(slice), start, frictionless_pendulum)
  expect (end[0] - plain[0]).abs() < 1e-13 and (end[1] - plain[1]).abs() < 1e-13
}

// y' = y cos t, whose solution is exp(sin t).
fn error_with(steps: Int) -> F64 {
  step_size = 1.0 / F64(steps)
  grid = Grid { start_time: 0.0, end_time: 1.0, step_size, slices: 1, steps_per_slice: steps }
  end = cross_slice(grid, 0, [1.0], (time, y) => [y[0] * time.cos()])
  (end[0] - F64(1).sin().exp()).abs()
}

test "halving the step divides the error by 16" {
  expect 15.0 < error_with(32) / error_with(64) < 17.0
}
