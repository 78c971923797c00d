test "a rise's time is never outside its two points" (times: [F64; 2], values: [F64; 3]) {
  [low, level, high] = values.sorted_by(value => value) else return
  if not (is_finite(values) and low < level and (times[1] - times[0]).is_finite()) { return }

  (lower, upper) =
    (Measurement { time: times[0], value: low }, Measurement { time: times[1], value: high })
  expect min(times[0], times[1]) <= crossing_time(lower, upper, level) <= max(times[0], times[1])
  expect crossing_time(lower, upper, high) == upper.time
}

test "nor where the time between them rounds up" {
  (lower, upper) = (Measurement { time: -1.0, value: 0.0 }, Measurement { time: 0.1, value: 1.0 })
  expect lower.time + (upper.time - lower.time) > upper.time
  expect crossing_time(lower, upper, 1.0) == upper.time
  expect crossing_time(lower, upper, F64(1).nextafter(0.0)) <= upper.time
}
