// What's promised of a reading, beyond the claims on `states_at` and `find_cycles`.

part of proved

// Reads one history twice, with any times for each reading.
pub fn read_twice<n>(
  plan: Plan,
  states: [[F64; n]],
  rates: pure fn(F64, [F64; n]) -> [F64; n] uses nothing,
  times: [F64],
  other_times: [F64],
) -> (List<[F64; n]>, List<[F64; n]>) fails TimeOutside | StateNotFinite {
  // The state for a time doesn't depend on which other times are asked for.
  claim if succeeds {
    every i, time in times {
      every k, other in other_times {
        if identical(time, other) { identical(result.0[i], result.1[k]) }
      }
    }
  }

  (
    parareal.states_at(plan, states, rates, times),
    parareal.states_at(plan, states, rates, other_times),
  )
}

// At a boundary, the trace has the history's own time and state.
pub proof fn trace_keeps_boundaries<n>(
  plan: Plan,
  states: [[F64; n]],
  rates: pure fn(F64, [F64; n]) -> [F64; n] uses nothing,
  boundary: Int,
) {
  require 0 <= boundary < states.size <= plan.slices + 1

  spec trace = Trace.new(plan, states)
  spec point = boundary * plan.fine_steps_per_slice
  claim identical(trace_method.time_of(trace, point), plan.boundary_time(boundary))
  claim identical(trace_method.state_of(trace, point, rates), states[boundary])
}

// From a boundary that agrees with the serial run until the next one, each point's state is the one
// that the serial run has after as many steps.
pub proof fn trace_follows_serial_run<n>(
  plan: Plan,
  states: [[F64; n]],
  rates: pure fn(F64, [F64; n]) -> [F64; n] uses nothing,
  boundary: Int,
  steps: Int,
) {
  require 0 <= boundary < states.size <= plan.slices + 1, 0 <= steps < plan.fine_steps_per_slice
  require identical(
    states[boundary],
    method.problem_of(plan, states[0]).serial_state(boundary, rates),
  )

  spec point = boundary * plan.fine_steps_per_slice + steps
  claim identical(
    trace_method.state_of(Trace.new(plan, states), point, rates),
    method.after_steps(method.problem_of(plan, states[0]).fine, 0, point, states[0], rates),
  )
}

// A cycle hides no point outside its range, and no earlier point that's as high. It spans the
// level, and its period isn't negative.
pub proof fn cycles_hide_nothing(curve: Curve, found: [Cycle], index: Int) {
  require curve.is_finite_in(0, curve.points.size), curve.has_cycles(found), 0 <= index < found.size

  spec cycle = found[index]
  spec rises = curve.rises(0, curve.points.size - 1)
  claim cycle.lowest < curve.level <= cycle.highest and not (cycle.period < 0.0)
  claim every k in rises[index]..rises[index + 1] {
    cycle.lowest <= curve.points[k].value <= cycle.highest
  }

  claim every k in rises[index]..curve.highest_point(rises[index], rises[index + 1]) {
    curve.points[k].value < cycle.highest
  }

  rises_cross_the_level(curve, curve.points.size - 1)
  extremes_bound_each(curve, rises[index], rises[index + 1])
}
