// What each lane of a joined state holds, and lemmas about the steps.

part of runge_kutta

// One lane's part of a joined state.
spec fn lane_of<n, lanes>(joined: [F64], lane: Int) -> [F64; n] {
  opaque

  require joined.size == n * lanes, 0 <= lane < lanes
  claim every i in 0..n { identical(result[i], joined[i * lanes + lane]) }

  var state = [0.0; n]
  for i in 0..n { state[i] = joined[i * lanes + lane] }
  state
}

// Each lane has taken its own steps, from its own start.
spec fn lanes_have_run<n, lanes>(
  joined: [F64],
  grid: Grid,
  first_steps: [StepNumber; lanes],
  steps: Int,
  start: [F64; n * lanes],
  rates: pure fn(F64, [F64; n]) -> [F64; n] uses nothing,
) -> Bool {
  joined.size == n * lanes and every lane in 0..lanes {
    identical(
      lane_of<n, lanes>(joined, lane),
      method.after_steps(grid, first_steps[lane], steps, lane_of<n, lanes>(start, lane), rates),
    )
  }
}

proof fn floats_add_exactly(first_step: StepNumber, steps: StepNumber) {
  claim identical(F64(first_step) + F64(steps), F64(first_step + steps))

  prove F64(first_step) + F64(steps) == F64(first_step + steps)
}

// A step's arithmetic never mixes two lanes.
proof fn carried_by_lane<n, lanes>(
  state: [F64; n * lanes],
  rates: [F64; n * lanes],
  duration: F64,
) {
  claim every lane in 0..lanes {
    identical(
      lane_of<n, lanes>(method.carried(state, rates, duration), lane),
      method.carried(lane_of<n, lanes>(state, lane), lane_of<n, lanes>(rates, lane), duration),
    )
  }
}

proof fn weighted_by_lane<n, lanes>(
  k1: [F64; n * lanes],
  k2: [F64; n * lanes],
  k3: [F64; n * lanes],
  k4: [F64; n * lanes],
) {
  claim every lane in 0..lanes {
    identical(
      lane_of<n, lanes>(method.weighted_sum(k1, k2, k3, k4), lane),
      method.weighted_sum(
        lane_of<n, lanes>(k1, lane),
        lane_of<n, lanes>(k2, lane),
        lane_of<n, lanes>(k3, lane),
        lane_of<n, lanes>(k4, lane),
      ),
    )
  }
}
