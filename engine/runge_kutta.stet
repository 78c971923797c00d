// The classical fourth-order Runge-Kutta method. With a plan's short steps it's the accurate
// integrator, and with its long ones the cheap integrator.

import ./plan { Grid }

pub const lanes = 8

// Returns the state at the end of a slice, given the state at its start.
pub simd fn cross_slice<n>(
  grid: Grid,
  slice: Size,
  start: [F64; n],
  rates: pure fn(F64, [F64; n]) -> [F64; n] uses nothing,
) -> [F64; n] {
  first_step = grid.steps_before(slice)
  run(grid, start, (steps, state) => rates(grid.time_after(first_step + steps), state))
}

// Does what `cross_slice` does for `lanes` slices in a row, and gives the same bits. One slice's
// steps each wait for the last, so a small model leaves the processor time for several at once.
// They're joined into one long state, laid out so that each component fills a vector.
pub simd fn cross_side_by_side<n>(
  grid: Grid,
  slices: [Size; lanes],
  starts: [[F64; n]; lanes],
  rates: pure fn(F64, [F64; n]) -> [F64; n] uses nothing,
) -> [[F64; n]; lanes] {
  var first_steps = [0.0; lanes], joined_start = [0.0; n * lanes]
  for lane in 0..lanes {
    first_steps[lane] = grid.steps_before(slices[lane])
    for i in 0..n { joined_start[i * lanes + lane] = starts[lane][i] }
  }

  joined_end = run(grid, joined_start, (steps, joined) => {
    var joined_rates = [0.0; n * lanes]
    for lane in 0..lanes {
      var state = [0.0; n]
      for i in 0..n { state[i] = joined[i * lanes + lane] }
      lane_rates = rates(grid.time_after(first_steps[lane] + steps), state)
      for i in 0..n { joined_rates[i * lanes + lane] = lane_rates[i] }
    }

    joined_rates
  })

  var ends = starts
  for lane in 0..lanes {
    for i in 0..n { ends[lane][i] = joined_end[i * lanes + lane] }
  }

  ends
}

// Takes one slice's steps. `rates_after` is given the number of steps so far, in place of a time.
inline fn run<n>(
  grid: Grid,
  start: [F64; n],
  rates_after: pure fn(F64, [F64; n]) -> [F64; n] uses nothing,
) -> [F64; n] {
  whole = grid.step_size
  half = whole / 2.0
  sixth = whole / 6.0

  var state = start
  for step in 0..grid.steps_per_slice {
    steps = F64(step)
    k1 = rates_after(steps, state)
    k2 = rates_after(steps + 0.5, add_scaled(state, k1, half))
    k3 = rates_after(steps + 0.5, add_scaled(state, k2, half))
    k4 = rates_after(steps + 1.0, add_scaled(state, k3, whole))
    for i in 0..n {
      state[i] = ((k2[i] + k3[i]).mul_add(2.0, k1[i]) + k4[i]).mul_add(sixth, state[i])
    }
  }

  state
}

inline fn add_scaled<n>(state: [F64; n], rates: [F64; n], duration: F64) -> [F64; n] {
  var sum = [0.0; n]
  for i in 0..n { sum[i] = rates[i].mul_add(duration, state[i]) }
  sum
}
