// The method as a textbook would define it, with no thought for speed. None of this is built. The
// claims on the engine say that it gives these answers, bit for bit.

part proofs/method

import ./plan as plans { Grid, Plan, max_steps }

// The accurate integrator's steps, the cheap integrator's, and the state at boundary 0.
pub spec data Problem<n> { fine: Grid, coarse: Grid, start: [F64; n] }

pub spec fn problem_of<n>(plan: Plan, start: [F64; n]) -> Problem<n> {
  Problem { fine: plans.fine_grid(plan), coarse: plans.coarse_grid(plan), start }
}

// Where the accurate integrator is at a boundary, if it takes every step from the start, in order.
pub spec fn Problem.serial_state<n>(
  self,
  boundary: Int,
  rates: pure fn(F64, [F64; n]) -> [F64; n] uses nothing,
) -> [F64; n] {
  after_steps(@fine, 0, boundary * @fine.steps_per_slice, @start, rates)
}

// Whether this is the first boundary at which the serial run has a NaN or an infinity.
pub spec fn Problem.first_blows_up_at<n>(
  self,
  boundary: Int,
  rates: pure fn(F64, [F64; n]) -> [F64; n] uses nothing,
) -> Bool {
  0 <= boundary <= @fine.slices
    and not is_finite(@serial_state(boundary, rates))
    and every k in 0..boundary { is_finite(@serial_state(k, rates)) }
}

// Parareal's state at a boundary after a round, where round 0 is the forecast. There's none from
// the first guess that isn't finite.
pub spec fn Problem.guess<n>(
  self,
  round: Int,
  boundary: Int,
  rates: pure fn(F64, [F64; n]) -> [F64; n] uses nothing,
) -> [F64; n]? {
  opaque

  decreases (round + 1, boundary)

  if round < 0 or boundary < 0 { return none }
  if boundary <= round { return @serial_state(boundary, rates) }

  slice = boundary - 1
  forecast = across(@coarse, slice, try @guess(round, slice, rates), rates)
  state = if @guess(round - 1, slice, rates) is some(earlier) {
    corrected(
      across(@fine, slice, earlier, rates),
      across(@coarse, slice, earlier, rates),
      forecast,
    )
  } else {
    forecast
  }

  if is_finite(state) { state } else { none }
}

// Whether these are all of a round's guesses, in order.
pub spec fn Problem.is_estimate<n>(
  self,
  states: [[F64; n]],
  round: Int,
  rates: pure fn(F64, [F64; n]) -> [F64; n] uses nothing,
) -> Bool {
  states.size <= @fine.slices + 1
    and every k in 0..=@fine.slices { identical(states.get(k), @guess(round, k, rates)) }
}

// A round's guesses at the first `count` boundaries.
pub spec fn Problem.guesses<n>(
  self,
  round: Int,
  count: Int,
  rates: pure fn(F64, [F64; n]) -> [F64; n] uses nothing,
) -> [[F64; n]] {
  decreases count
  claim result.size == max(count, 0)
  claim every k in 0..count { identical(result[k], @guess(round, k, rates) else @start) }

  if count <= 0 { return [] }
  @guesses(round, count - 1, rates) + [@guess(round, count - 1, rates) else @start]
}

// How much a round changed the estimate. That's infinite unless it was whole before and after.
pub spec fn Problem.change<n>(
  self,
  round: Int,
  scales: [F64?],
  rates: pure fn(F64, [F64; n]) -> [F64; n] uses nothing,
) -> F64 {
  opaque

  last = @fine.slices
  if @guess(round - 1, last, rates) is none or @guess(round, last, rates) is none {
    return F64.infinity()
  }

  change_between(@guesses(round - 1, last + 1, rates), @guesses(round, last + 1, rates), scales, n)
}

// Whether no round before this one had a change below the tolerance.
pub spec fn Problem.is_unconverged_before<n>(
  self,
  round: Int,
  tolerance: F64,
  scales: [F64?],
  rates: pure fn(F64, [F64; n]) -> [F64; n] uses nothing,
) -> Bool {
  every earlier in 0..round { not (@change(earlier, scales, rates) < tolerance) }
}

// The state at the end of a slice, given the state at its start.
pub spec fn across<n>(
  grid: Grid,
  slice: Int,
  start: [F64; n],
  rates: pure fn(F64, [F64; n]) -> [F64; n] uses nothing,
) -> [F64; n] {
  after_steps(grid, slice * grid.steps_per_slice, grid.steps_per_slice, start, rates)
}

// The state after `count` steps, the first of which is the grid's step number `first`.
pub spec fn after_steps<n>(
  grid: Grid,
  first: Int,
  count: Int,
  start: [F64; n],
  rates: pure fn(F64, [F64; n]) -> [F64; n] uses nothing,
) -> [F64; n] {
  decreases count

  if count <= 0 { return start }
  number = max(0, min(first + count - 1, max_steps))  // No grid has steps outside this range.
  after_step(grid, F64(number), after_steps(grid, first, count - 1, start, rates), rates)
}

// One step of the classical fourth-order Runge-Kutta method.
pub spec fn after_step<n>(
  grid: Grid,
  number: F64,
  state: [F64; n],
  rates: pure fn(F64, [F64; n]) -> [F64; n] uses nothing,
) -> [F64; n] {
  opaque

  h = grid.step_size
  k1 = rates(time_after(grid, number + 0.0), state)
  k2 = rates(time_after(grid, number + 0.5), carried(state, k1, h / 2.0))
  k3 = rates(time_after(grid, number + 0.5), carried(state, k2, h / 2.0))
  k4 = rates(time_after(grid, number + 1.0), carried(state, k3, h))
  carried(state, weighted_sum(k1, k2, k3, k4), h / 6.0)
}

// The same, for a step that's on no grid.
pub spec fn after_step_between<n>(
  from: F64,
  to: F64,
  state: [F64; n],
  rates: pure fn(F64, [F64; n]) -> [F64; n] uses nothing,
) -> [F64; n] {
  opaque

  h = to - from
  k1 = rates(from, state)
  k2 = rates(h.mul_add(0.5, from), carried(state, k1, h / 2.0))
  k3 = rates(h.mul_add(0.5, from), carried(state, k2, h / 2.0))
  k4 = rates(to, carried(state, k3, h))
  carried(state, weighted_sum(k1, k2, k3, k4), h / 6.0)
}

// start time + steps * step size
pub spec fn time_after(grid: Grid, steps: F64) -> F64 {
  steps.mul_add(grid.step_size, grid.start_time)
}

// state + rates * duration
pub spec fn carried<n>(state: [F64; n], rates: [F64; n], duration: F64) -> [F64; n] {
  opaque

  claim every i in 0..n { identical(result[i], rates[i].mul_add(duration, state[i])) }

  var end = state
  for i in 0..n { end[i] = rates[i].mul_add(duration, state[i]) }
  end
}

// k1 + 2 k2 + 2 k3 + k4
pub spec fn weighted_sum<n>(k1: [F64; n], k2: [F64; n], k3: [F64; n], k4: [F64; n]) -> [F64; n] {
  opaque

  claim every i in 0..n {
    identical(result[i], (k2[i] + k3[i]).mul_add(2.0, k1[i]) + k4[i])
  }

  var sum = k1
  for i in 0..n { sum[i] = (k2[i] + k3[i]).mul_add(2.0, k1[i]) + k4[i] }
  sum
}

pub spec fn is_finite<n>(state: [F64; n]) -> Bool {
  opaque

  every x in state { x.is_finite() }
}

// Parareal's correction: accurate end + (forecast - old forecast). Where the cheap integrator blew
// up both times, it's the accurate end alone.
pub spec fn corrected<n>(
  accurate_end: [F64; n],
  old_forecast: [F64; n],
  forecast: [F64; n],
) -> [F64; n] {
  opaque

  claim if is_finite(old_forecast) or is_finite(forecast) {
    every i in 0..n {
      identical(result[i], accurate_end[i] + (forecast[i] - old_forecast[i]))
    }
  } else {
    identical(result, accurate_end)
  }

  if not (is_finite(old_forecast) or is_finite(forecast)) { return accurate_end }

  var end = accurate_end
  for i in 0..n { end[i] = accurate_end[i] + (forecast[i] - old_forecast[i]) }
  end
}

// The change from one history to another that's as long: the most that any of the first
// `components` moved at any boundary, as a fraction of that component's yardstick.
pub spec fn change_between<n>(
  earlier: [[F64; n]],
  states: [[F64; n]],
  scales: [F64?],
  components: Int,
) -> F64 {
  require earlier.size == states.size, components <= n
  decreases components

  if components <= 0 { return 0.0 }
  i = components - 1
  others = change_between(earlier, states, scales, i)
  moved = largest_move(earlier, states, i, states.size)
  if moved > 0.0 { max(others, moved / yardstick(states, scales, i)) } else { others }
}

// What the moves of component `i` are divided by: its scale if it has one, and otherwise its
// largest size in the new history.
pub spec fn yardstick<n>(states: [[F64; n]], scales: [F64?], i: Int) -> F64 {
  require 0 <= i < n

  if i < scales.size and scales[i] is some(scale) { return scale }
  largest_size(states, i, states.size)
}

// The most that component `i` moved at the first `count` boundaries.
pub spec fn largest_move<n>(earlier: [[F64; n]], states: [[F64; n]], i: Int, count: Int) -> F64 {
  require 0 <= i < n, count <= earlier.size, count <= states.size
  decreases count

  if count <= 0 { return 0.0 }
  k = count - 1
  max(largest_move(earlier, states, i, k), (states[k][i] - earlier[k][i]).abs())
}

// The largest size of component `i` at the first `count` boundaries.
pub spec fn largest_size<n>(states: [[F64; n]], i: Int, count: Int) -> F64 {
  require 0 <= i < n, count <= states.size
  decreases count

  if count <= 0 { return 0.0 }
  max(largest_size(states, i, count - 1), states[count - 1][i].abs())
}
