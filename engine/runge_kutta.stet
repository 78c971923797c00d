// The classical fourth-order Runge-Kutta method. With a plan's short steps it's the accurate
// integrator, and with its long ones the cheap integrator.

part proofs/runge_kutta

import ./method
import ./plan { Grid, StepNumber, max_steps }

// With more components than this, a joined state spills out of the registers.
pub const max_joined_components = 8

// Past this many components, the compiler often can't vectorize across slices. A model's own loops
// are then long enough to be worth vectorizing instead.
pub const max_side_by_side_components = 24

// Returns the state at the end of a slice, given the state at its start.
pub fn cross_slice<n>(
  grid: Grid,
  slice: Size,
  start: [F64; n],
  rates: pure fn(F64, [F64; n]) -> [F64; n] uses nothing,
) -> [F64; n] {
  require slice < grid.slices

  claim identical(result, method.across(grid, slice, start, rates))

  take_steps(grid, grid.steps_before(slice), grid.steps_per_slice, start, rates)
}

// Returns the state after some steps, the first of which is the grid's step number `first_step`.
// Taking them in several calls gives the same bits as taking them in one.
internal fn take_steps<n>(
  grid: Grid,
  first_step: StepNumber,
  steps: Size,
  start: [F64; n],
  rates: pure fn(F64, [F64; n]) -> [F64; n] uses nothing,
) -> [F64; n] {
  proved require first_step + steps <= max_steps
  claim identical(result, method.after_steps(grid, first_step, steps, start, rates))

  if n > max_side_by_side_components {
    return take_steps_vectorized(grid, first_step, steps, start, rates)
  }

  step_loop(grid, first_step, steps, start, rates)
}

// The same loop as a `simd` function, for a model that's too large for lanes. That vectorizes the
// model's own loops, which made a dense one of 30 components four times as fast as lanes did. A
// smaller model can be twice as slow this way, so `take_steps` itself isn't `simd`.
simd fn take_steps_vectorized<n>(
  grid: Grid,
  first_step: StepNumber,
  steps: Size,
  start: [F64; n],
  rates: pure fn(F64, [F64; n]) -> [F64; n] uses nothing,
) -> [F64; n] {
  proved require first_step + steps <= max_steps
  claim identical(result, method.after_steps(grid, first_step, steps, start, rates))

  step_loop(grid, first_step, steps, start, rates)
}

// This is inline so that each of the two above has its own copy, built in its own way.
inline fn step_loop<n>(
  grid: Grid,
  first_step: StepNumber,
  steps: Size,
  start: [F64; n],
  rates: pure fn(F64, [F64; n]) -> [F64; n] uses nothing,
) -> [F64; n] {
  proved require first_step + steps <= max_steps
  claim identical(result, method.after_steps(grid, first_step, steps, start, rates))

  var state = start
  for step in 0..steps {
    // The state is the method's, after the steps so far.
    invariant identical(state, method.after_steps(grid, first_step, step, start, rates))

    // A step's number is the same float wherever the run began, since these sums don't round.
    proof floats_add_exactly(first_step, step)
    state = step_on_grid(grid, F64(first_step) + F64(step), state, rates)
  }

  state
}

// The state after one step, whose number is given as a float.
inline fn step_on_grid<n>(
  grid: Grid,
  number: F64,
  state: [F64; n],
  rates: pure fn(F64, [F64; n]) -> [F64; n] uses nothing,
) -> [F64; n] {
  claim identical(result, method.after_step(grid, number, state, rates))

  four_stage_step(
    grid.step_size,
    state,
    (part, stage) => rates(grid.time_after(number + part), stage),
  )
}

// The state at `end_time`, after one step that's on no grid. With no time to cross, it takes no
// step.
//
// As a `simd` function it has a stack frame of its own. Inlined, its stages would stay beneath
// those of `take_steps_vectorized`, and the largest state wouldn't fit.
pub simd fn step_between<n>(
  start_time: F64,
  end_time: F64,
  start: [F64; n],
  rates: pure fn(F64, [F64; n]) -> [F64; n] uses nothing,
) -> [F64; n] {
  claim identical(
    result,
    if end_time == start_time {
      start
    } else {
      method.after_step_between(start_time, end_time, start, rates)
    },
  )

  if end_time == start_time { return start }

  // Adding the whole step to the start could round past the end, where a model may have no answer.
  step_size = end_time - start_time
  middle = step_size.mul_add(0.5, start_time)
  four_stage_step(step_size, start, (part, stage) => {
    rates(if part == 0.0 { start_time } else if part == 0.5 { middle } else { end_time }, stage)
  })
}

// Does what `take_steps` does for several states at once, and gives the same bits. They're laid out
// as one long state, in which each component fills a vector or two.
internal fn take_steps_side_by_side<n, lanes>(
  grid: Grid,
  first_steps: [StepNumber; lanes],
  steps: Size,
  starts: [[F64; n]; lanes],
  rates: pure fn(F64, [F64; n]) -> [F64; n] uses nothing,
) -> [[F64; n]; lanes] {
  proved require every first_step in first_steps { first_step + steps <= max_steps }
  claim every lane in 0..lanes {
    identical(result[lane], method.after_steps(grid, first_steps[lane], steps, starts[lane], rates))
  }

  var joined_start = [0.0; n * lanes]
  for lane in 0..lanes {
    invariant every done in 0..lane {
      identical(lane_of<n, lanes>(joined_start, done), starts[done])
    }

    write_lane<n, lanes>(edit joined_start, lane, starts[lane])
  }

  joined_end = if n <= max_joined_components {
    take_steps_joined<n, lanes>(grid, first_steps, steps, joined_start, rates)
  } else {
    take_steps_lane_by_lane<n, lanes>(grid, first_steps, steps, joined_start, rates)
  }

  var ends = starts
  for lane in 0..lanes { ends[lane] = read_lane<n, lanes>(joined_end, lane) }

  ends
}

inline fn read_lane<n, lanes>(joined: [F64], lane: Size) -> [F64; n] {
  require joined.size == n * lanes, lane < lanes

  claim identical(result, lane_of<n, lanes>(joined, lane))

  var state = [0.0; n]
  for i in 0..n { state[i] = joined[i * lanes + lane] }
  state
}

inline fn write_lane<n, lanes>(edit joined: [F64], lane: Size, state: [F64; n]) {
  require joined.size == n * lanes, lane < lanes

  claim identical(lane_of<n, lanes>(joined, lane), state)
  claim every other in 0..lanes {
    other == lane
      or identical(lane_of<n, lanes>(joined, other), lane_of<n, lanes>(old joined, other))
  }

  for i in 0..n { joined[i * lanes + lane] = state[i] }
}

// A vector can add floats on any processor, but AVX2 can't convert to them.
inline fn as_floats<lanes>(steps: [StepNumber; lanes]) -> [F64; lanes] {
  claim every lane in 0..lanes { identical(result[lane], F64(steps[lane])) }

  var floats = [0.0; lanes]
  for lane in 0..lanes { floats[lane] = F64(steps[lane]) }
  floats
}

// Steps the long state as if it were one model's. One slice's stages each wait for the last, so a
// small model leaves the processor time for several at once.
simd fn take_steps_joined<n, lanes>(
  grid: Grid,
  first_steps: [StepNumber; lanes],
  steps: Size,
  start: [F64; n * lanes],
  rates: pure fn(F64, [F64; n]) -> [F64; n] uses nothing,
) -> [F64; n * lanes] {
  proved require every first_step in first_steps { first_step + steps <= max_steps }
  claim lanes_have_run<n, lanes>(result, grid, first_steps, steps, start, rates)

  firsts = as_floats(first_steps)
  var joined = start
  for step in 0..steps {
    spec before = joined
    joined = joined_step_on_grid<n, lanes>(grid, firsts, F64(step), joined, rates)
    prove every lane in 0..lanes {
      identical(
        lane_of<n, lanes>(joined, lane),
        method.after_step(
          grid,
          F64(first_steps[lane] + step),
          lane_of<n, lanes>(before, lane),
          rates,
        ),
      )
    } by {
      floats_add_exactly(first_steps[lane], step)
    }
  }

  joined
}

inline fn joined_step_on_grid<n, lanes>(
  grid: Grid,
  firsts: [F64; lanes],
  step: F64,
  joined: [F64; n * lanes],
  rates: pure fn(F64, [F64; n]) -> [F64; n] uses nothing,
) -> [F64; n * lanes] {
  claim every lane in 0..lanes {
    identical(
      lane_of<n, lanes>(result, lane),
      method.after_step(grid, firsts[lane] + step, lane_of<n, lanes>(joined, lane), rates),
    )
  }

  next = four_stage_step(grid.step_size, joined, (part, stage) => {
    joined_rates<n, lanes>(grid, firsts, step, part, stage, rates)
  })

  // These steps follow each lane through the four stages, which makes the proof much quicker.
  proof {
    h = grid.step_size
    k1 = joined_rates<n, lanes>(grid, firsts, step, 0.0, joined, rates)
    k2 = joined_rates<n, lanes>(grid, firsts, step, 0.5, method.carried(joined, k1, h / 2.0), rates)
    k3 = joined_rates<n, lanes>(grid, firsts, step, 0.5, method.carried(joined, k2, h / 2.0), rates)
    k4 = joined_rates<n, lanes>(grid, firsts, step, 1.0, method.carried(joined, k3, h), rates)
    prove identical(next, method.carried(joined, method.weighted_sum(k1, k2, k3, k4), h / 6.0))
    prove every lane in 0..lanes {
      identical(
        lane_of<n, lanes>(next, lane),
        method.after_step(grid, firsts[lane] + step, lane_of<n, lanes>(joined, lane), rates),
      )
    } by {
      unfold method.after_step(grid, firsts[lane] + step, lane_of<n, lanes>(joined, lane), rates)
      carried_by_lane<n, lanes>(joined, k1, h / 2.0)
      carried_by_lane<n, lanes>(joined, k2, h / 2.0)
      carried_by_lane<n, lanes>(joined, k3, h)
      weighted_by_lane<n, lanes>(k1, k2, k3, k4)
      carried_by_lane<n, lanes>(joined, method.weighted_sum(k1, k2, k3, k4), h / 6.0)
    }
  }

  next
}

inline fn joined_rates<n, lanes>(
  grid: Grid,
  firsts: [F64; lanes],
  step: F64,
  part: F64,
  stage: [F64; n * lanes],
  rates: pure fn(F64, [F64; n]) -> [F64; n] uses nothing,
) -> [F64; n * lanes] {
  claim every lane in 0..lanes {
    identical(
      lane_of<n, lanes>(result, lane),
      rates(grid.time_after(firsts[lane] + step + part), lane_of<n, lanes>(stage, lane)),
    )
  }

  var joined = [0.0; n * lanes]
  for lane in 0..lanes {
    invariant every done in 0..lane {
      identical(
        lane_of<n, lanes>(joined, done),
        rates(grid.time_after(firsts[done] + step + part), lane_of<n, lanes>(stage, done)),
      )
    }

    // With `read_lane` and `write_lane` here, some models of 4 or 6 components take twice as long.
    var state = [0.0; n]
    for i in 0..n { state[i] = stage[i * lanes + lane] }

    spec before = joined
    lane_rates = rates(grid.time_after(firsts[lane] + step + part), state)
    for i in 0..n { joined[i * lanes + lane] = lane_rates[i] }
    prove identical(lane_of<n, lanes>(joined, lane), lane_rates)
    prove every done in 0..lane {
      identical(lane_of<n, lanes>(joined, done), lane_of<n, lanes>(before, done))
    }
  }

  joined
}

// Takes a whole step in each lane, in a loop that the compiler vectorizes. This mustn't be `simd`,
// since the compiler would then vectorize the model's own loops in place of this one, which is
// several times slower. Its `mul_add`s still get it AVX2.
fn take_steps_lane_by_lane<n, lanes>(
  grid: Grid,
  first_steps: [StepNumber; lanes],
  steps: Size,
  start: [F64; n * lanes],
  rates: pure fn(F64, [F64; n]) -> [F64; n] uses nothing,
) -> [F64; n * lanes] {
  proved require every first_step in first_steps { first_step + steps <= max_steps }
  claim lanes_have_run<n, lanes>(result, grid, first_steps, steps, start, rates)

  firsts = as_floats(first_steps)

  // An array would be split among far more registers than there are, and copied at every step.
  var joined = copy start[..]
  for step in 0..steps {
    for lane in 0..lanes {
      invariant every other in 0..lanes {
        identical(
          lane_of<n, lanes>(joined, other),
          method.after_steps(
            grid,
            first_steps[other],
            if other < lane { step + 1 } else { step },
            lane_of<n, lanes>(start, other),
            rates,
          ),
        )
      }

      proof floats_add_exactly(first_steps[lane], step)
      next = step_on_grid(grid, firsts[lane] + F64(step), read_lane<n, lanes>(joined, lane), rates)
      write_lane<n, lanes>(edit joined, lane, next)
    }
  }

  var end = start
  end.copy_from(joined)
  end
}

// The Runge-Kutta formula itself, which every kind of step uses. It knows nothing of the time, so
// `rates_at` is given the part of the step that has passed.
inline fn four_stage_step<n>(
  step_size: F64,
  state: [F64; n],
  rates_at: pure fn(F64, [F64; n]) -> [F64; n] uses nothing,
) -> [F64; n] {
  half = step_size / 2.0
  sixth = step_size / 6.0
  k1 = rates_at(0.0, state)
  k2 = rates_at(0.5, add_scaled(state, k1, half))
  k3 = rates_at(0.5, add_scaled(state, k2, half))
  k4 = rates_at(1.0, add_scaled(state, k3, step_size))

  add_scaled(state, weigh(k1, k2, k3, k4), sixth)
}

inline fn weigh<n>(k1: [F64; n], k2: [F64; n], k3: [F64; n], k4: [F64; n]) -> [F64; n] {
  claim identical(result, method.weighted_sum(k1, k2, k3, k4))

  var sum = [0.0; n]
  for i in 0..n { sum[i] = (k2[i] + k3[i]).mul_add(2.0, k1[i]) + k4[i] }
  sum
}

inline fn add_scaled<n>(state: [F64; n], rates: [F64; n], duration: F64) -> [F64; n] {
  claim identical(result, method.carried(state, rates, duration))

  var sum = [0.0; n]
  for i in 0..n { sum[i] = rates[i].mul_add(duration, state[i]) }
  sum
}
