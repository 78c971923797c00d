// The classical fourth-order Runge-Kutta method. With a plan's short steps it's the accurate
// integrator, and with its long ones the cheap integrator.

import ./plan { Grid, StepNumber }

// With more components than this, a joined state spills out of the registers.
const max_joined_components = 8

// Past this many components, the compiler often can't vectorize across slices. A model's own loops
// are then long enough to be worth vectorizing instead.
pub const max_side_by_side_components = 24

// Returns the state at the end of a slice, given the state at its start.
pub fn cross_slice<n>(
  grid: Grid,
  slice: Size,
  start: [F64; n],
  rates: pure fn(F64, [F64; n]) -> [F64; n] uses nothing,
) -> [F64; n] {
  require slice < grid.slices

  advance(grid, grid.steps_before(slice), grid.steps_per_slice, start, rates)
}

// Returns the state after some steps, the first of which is the grid's step number `first_step`.
// Taking them in several calls gives the same bits as taking them in one.
pub fn advance<n>(
  grid: Grid,
  first_step: StepNumber,
  steps: Size,
  start: [F64; n],
  rates: pure fn(F64, [F64; n]) -> [F64; n] uses nothing,
) -> [F64; n] {
  if n > max_side_by_side_components { return run_large(grid, first_step, steps, start, rates) }
  run(grid, first_step, steps, start, rates)
}

simd fn run_large<n>(
  grid: Grid,
  first_step: StepNumber,
  steps: Size,
  start: [F64; n],
  rates: pure fn(F64, [F64; n]) -> [F64; n] uses nothing,
) -> [F64; n] {
  run(grid, first_step, steps, start, rates)
}

inline fn run<n>(
  grid: Grid,
  first_step: StepNumber,
  steps: Size,
  start: [F64; n],
  rates: pure fn(F64, [F64; n]) -> [F64; n] uses nothing,
) -> [F64; n] {
  var state = start
  for step in 0..steps {
    state = after_step(grid.step_size, state, (part, stage) => {
      rates(grid.time_after(F64(first_step) + F64(step) + part), stage)
    })
  }

  state
}

// Does what `advance` does for several states at once, and gives the same bits. They're laid out as
// one long state, in which each component fills a vector or two.
pub fn advance_side_by_side<n, lanes>(
  grid: Grid,
  first_steps: [StepNumber; lanes],
  steps: Size,
  starts: [[F64; n]; lanes],
  rates: pure fn(F64, [F64; n]) -> [F64; n] uses nothing,
) -> [[F64; n]; lanes] {
  var joined_start = [0.0; n * lanes], float_steps = [0.0; lanes]
  for lane in 0..lanes {
    float_steps[lane] = F64(first_steps[lane])
    for i in 0..n { joined_start[i * lanes + lane] = starts[lane][i] }
  }

  joined_end = if n <= max_joined_components {
    run_joined<n, lanes>(grid, float_steps, steps, joined_start, rates)
  } else {
    run_lane_by_lane<n, lanes>(grid, float_steps, steps, joined_start, rates)
  }

  var ends = starts
  for lane in 0..lanes {
    for i in 0..n { ends[lane][i] = joined_end[i * lanes + lane] }
  }

  ends
}

// Steps the long state as if it were one model's. One slice's stages each wait for the last, so a
// small model leaves the processor time for several at once.
simd fn run_joined<n, lanes>(
  grid: Grid,
  first_steps: [F64; lanes],
  steps: Size,
  start: [F64; n * lanes],
  rates: pure fn(F64, [F64; n]) -> [F64; n] uses nothing,
) -> [F64; n * lanes] {
  var joined = start
  for step in 0..steps {
    joined = after_step(grid.step_size, joined, (part, stage) => {
      var joined_rates = [0.0; n * lanes]
      for lane in 0..lanes {
        var state = [0.0; n]
        for i in 0..n { state[i] = stage[i * lanes + lane] }
        lane_rates = rates(grid.time_after(first_steps[lane] + F64(step) + part), state)
        for i in 0..n { joined_rates[i * lanes + lane] = lane_rates[i] }
      }

      joined_rates
    })
  }

  joined
}

// Takes a whole step in each lane, in a loop that the compiler vectorizes. This mustn't be `simd`,
// since the compiler would then vectorize the model's own loops in place of this one, which is
// several times slower. Its `mul_add`s still get it AVX2.
fn run_lane_by_lane<n, lanes>(
  grid: Grid,
  first_steps: [F64; lanes],
  steps: Size,
  start: [F64; n * lanes],
  rates: pure fn(F64, [F64; n]) -> [F64; n] uses nothing,
) -> [F64; n * lanes] {
  // An array would be split among far more registers than there are, and copied at every step.
  var joined = copy start[..]
  for step in 0..steps {
    for lane in 0..lanes {
      var state = [0.0; n]
      for i in 0..n { state[i] = joined[i * lanes + lane] }
      next = after_step(grid.step_size, state, (part, stage) => {
        rates(grid.time_after(first_steps[lane] + F64(step) + part), stage)
      })

      for i in 0..n { joined[i * lanes + lane] = next[i] }
    }
  }

  var end = start
  end.copy_from(joined)
  end
}

// The state one step later. `rates_at` is given the part of the step that has passed, in place of a
// time.
inline fn after_step<n>(
  step_size: F64,
  state: [F64; n],
  rates_at: pure fn(F64, [F64; n]) -> [F64; n] uses nothing,
) -> [F64; n] {
  half = step_size / 2.0
  sixth = step_size / 6.0
  k1 = rates_at(0.0, state)
  k2 = rates_at(0.5, add_scaled(state, k1, half))
  k3 = rates_at(0.5, add_scaled(state, k2, half))
  k4 = rates_at(1.0, add_scaled(state, k3, step_size))

  var next = [0.0; n]
  for i in 0..n {
    next[i] = ((k2[i] + k3[i]).mul_add(2.0, k1[i]) + k4[i]).mul_add(sixth, state[i])
  }

  next
}

inline fn add_scaled<n>(state: [F64; n], rates: [F64; n], duration: F64) -> [F64; n] {
  var sum = [0.0; n]
  for i in 0..n { sum[i] = rates[i].mul_add(duration, state[i]) }
  sum
}
