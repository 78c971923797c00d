// The method as a textbook would define it, with no thought for speed. None of this is built. The
// claims on the engine say that it gives these answers, bit for bit.

import ./plan { Grid, max_steps }

// The state after `count` steps, the first of which is the grid's step number `first`.
pub spec fn after_steps<n>(
  grid: Grid,
  first: Int,
  count: Int,
  start: [F64; n],
  rates: pure fn(F64, [F64; n]) -> [F64; n] uses nothing,
) -> [F64; n] {
  decreases count

  if count <= 0 { return start }
  number = max(0, min(first + count - 1, max_steps))  // No grid has steps outside this range.
  after_step(grid, F64(number), after_steps(grid, first, count - 1, start, rates), rates)
}

// One step of the classical fourth-order Runge-Kutta method.
pub spec fn after_step<n>(
  grid: Grid,
  number: F64,
  state: [F64; n],
  rates: pure fn(F64, [F64; n]) -> [F64; n] uses nothing,
) -> [F64; n] {
  opaque

  h = grid.step_size
  k1 = rates(grid.time_after(number + 0.0), state)
  k2 = rates(grid.time_after(number + 0.5), carried(state, k1, h / 2.0))
  k3 = rates(grid.time_after(number + 0.5), carried(state, k2, h / 2.0))
  k4 = rates(grid.time_after(number + 1.0), carried(state, k3, h))
  carried(state, weighted_sum(k1, k2, k3, k4), h / 6.0)
}

// state + rates * duration
pub spec fn carried<n>(state: [F64; n], rates: [F64; n], duration: F64) -> [F64; n] {
  opaque

  claim every i in 0..n { identical(result[i], rates[i].mul_add(duration, state[i])) }

  var end = state
  for i in 0..n { end[i] = rates[i].mul_add(duration, state[i]) }
  end
}

// k1 + 2 k2 + 2 k3 + k4
pub spec fn weighted_sum<n>(k1: [F64; n], k2: [F64; n], k3: [F64; n], k4: [F64; n]) -> [F64; n] {
  opaque

  claim every i in 0..n {
    identical(result[i], (k2[i] + k3[i]).mul_add(2.0, k1[i]) + k4[i])
  }

  var sum = k1
  for i in 0..n { sum[i] = (k2[i] + k3[i]).mul_add(2.0, k1[i]) + k4[i] }
  sum
}

// Pausing between two steps changes nothing.
pub proof fn steps_join<n>(
  grid: Grid,
  first: Int,
  done: Int,
  next: Int,
  more: Int,
  start: [F64; n],
  rates: pure fn(F64, [F64; n]) -> [F64; n] uses nothing,
) {
  require done >= 0, more >= 0, next == first + done

  about after_steps(grid, next, more, after_steps(grid, first, done, start, rates), rates)
  claim identical(
    after_steps(grid, next, more, after_steps(grid, first, done, start, rates), rates),
    after_steps(grid, first, done + more, start, rates),
  )
}

pub spec fn is_finite<n>(state: [F64; n]) -> Bool {
  every x in state { x.is_finite() }
}

// Parareal's correction: accurate end + (forecast - old forecast)
pub spec fn corrected<n>(
  accurate_end: [F64; n],
  old_forecast: [F64; n],
  forecast: [F64; n],
) -> [F64; n] {
  opaque

  claim every i in 0..n {
    identical(result[i], accurate_end[i] + (forecast[i] - old_forecast[i]))
  }

  var end = accurate_end
  for i in 0..n { end[i] = accurate_end[i] + (forecast[i] - old_forecast[i]) }
  end
}

// The change from one history to another that's as long: the most that any of the first
// `components` moved at any boundary, as a fraction of that component's largest size in the new
// history.
pub spec fn change_between<n>(earlier: [[F64; n]], states: [[F64; n]], components: Int) -> F64 {
  require earlier.size == states.size, components <= n
  decreases components

  if components <= 0 { return 0.0 }
  i = components - 1
  others = change_between(earlier, states, i)
  moved = largest_move(earlier, states, i, states.size)
  if moved > 0.0 { max(others, moved / largest_size(states, i, states.size)) } else { others }
}

// The most that component `i` moved at the first `count` boundaries.
pub spec fn largest_move<n>(earlier: [[F64; n]], states: [[F64; n]], i: Int, count: Int) -> F64 {
  require 0 <= i < n, count <= earlier.size, count <= states.size
  decreases count

  if count <= 0 { return 0.0 }
  k = count - 1
  max(largest_move(earlier, states, i, k), (states[k][i] - earlier[k][i]).abs())
}

// The largest size of component `i` at the first `count` boundaries.
pub spec fn largest_size<n>(states: [[F64; n]], i: Int, count: Int) -> F64 {
  require 0 <= i < n, count <= states.size
  decreases count

  if count <= 0 { return 0.0 }
  max(largest_size(states, i, count - 1), states[count - 1][i].abs())
}
