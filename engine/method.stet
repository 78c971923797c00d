// The method as a textbook would define it, with no thought for speed. None of this is built. The
// claims on the engine say that it gives these answers, bit for bit.

import ./plan { Grid, max_steps }

// The state after `count` steps, the first of which is the grid's step number `first`.
pub spec fn after_steps<n>(
  grid: Grid,
  first: Int,
  count: Int,
  start: [F64; n],
  rates: pure fn(F64, [F64; n]) -> [F64; n] uses nothing,
) -> [F64; n] {
  decreases count

  if count <= 0 { return start }
  number = max(0, min(first + count - 1, max_steps))  // No grid has steps outside this range.
  after_step(grid, F64(number), after_steps(grid, first, count - 1, start, rates), rates)
}

// One step of the classical fourth-order Runge-Kutta method.
pub spec fn after_step<n>(
  grid: Grid,
  number: F64,
  state: [F64; n],
  rates: pure fn(F64, [F64; n]) -> [F64; n] uses nothing,
) -> [F64; n] {
  opaque

  h = grid.step_size
  k1 = rates(grid.time_after(number + 0.0), state)
  k2 = rates(grid.time_after(number + 0.5), carried(state, k1, h / 2.0))
  k3 = rates(grid.time_after(number + 0.5), carried(state, k2, h / 2.0))
  k4 = rates(grid.time_after(number + 1.0), carried(state, k3, h))
  carried(state, weighted_sum(k1, k2, k3, k4), h / 6.0)
}

// state + rates * duration
pub spec fn carried<n>(state: [F64; n], rates: [F64; n], duration: F64) -> [F64; n] {
  opaque

  claim every i in 0..n { identical(result[i], rates[i].mul_add(duration, state[i])) }

  var end = state
  for i in 0..n { end[i] = rates[i].mul_add(duration, state[i]) }
  end
}

// k1 + 2 k2 + 2 k3 + k4
pub spec fn weighted_sum<n>(k1: [F64; n], k2: [F64; n], k3: [F64; n], k4: [F64; n]) -> [F64; n] {
  opaque

  claim every i in 0..n {
    identical(result[i], (k2[i] + k3[i]).mul_add(2.0, k1[i]) + k4[i])
  }

  var sum = k1
  for i in 0..n { sum[i] = (k2[i] + k3[i]).mul_add(2.0, k1[i]) + k4[i] }
  sum
}

// Pausing between two steps changes nothing.
pub proof fn steps_join<n>(
  grid: Grid,
  first: Int,
  done: Int,
  next: Int,
  more: Int,
  start: [F64; n],
  rates: pure fn(F64, [F64; n]) -> [F64; n] uses nothing,
) {
  require done >= 0, more >= 0, next == first + done

  about after_steps(grid, next, more, after_steps(grid, first, done, start, rates), rates)
  claim identical(
    after_steps(grid, next, more, after_steps(grid, first, done, start, rates), rates),
    after_steps(grid, first, done + more, start, rates),
  )
}
