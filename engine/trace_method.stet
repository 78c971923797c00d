// A trace and its readings as they're defined, a point at a time, with no thought for speed. None
// of this is built. The claims on the engine say that it gives these answers, bit for bit.

import ./method
import ./plan { max_steps }
import ./trace as traces { Trace }

pub spec fn last_point<n>(trace: Trace<n>) -> Int {
  (trace.boundary_states.size - 1) * trace.grid.steps_per_slice
}

pub spec fn time_of<n>(trace: Trace<n>, point: Int) -> F64 {
  if point == trace.grid.slices * trace.grid.steps_per_slice { return trace.end_time }

  // No point is outside this range.
  method.time_after(trace.grid, F64(max(0, min(point, max_steps))))
}

// Where accurate steps lead from the last boundary that isn't past the point.
pub spec fn state_of<n>(
  trace: Trace<n>,
  point: Int,
  rates: pure fn(F64, [F64; n]) -> [F64; n] uses nothing,
) -> [F64; n] {
  boundary = point / trace.grid.steps_per_slice
  first = boundary * trace.grid.steps_per_slice
  start = trace.boundary_states.get(boundary) else return [F64.nan(); n]
  method.after_steps(trace.grid, first, point - first, start, rates)
}

pub spec fn is_in_history<n>(trace: Trace<n>, time: F64) -> Bool {
  (start, end) = (time_of(trace, 0), time_of(trace, last_point(trace)))
  min(start, end) <= time <= max(start, end)
}

pub spec fn is_past<n>(trace: Trace<n>, point: Int, time: F64) -> Bool {
  if trace.grid.start_time <= trace.end_time {
    time_of(trace, point) > time
  } else {
    time_of(trace, point) < time
  }
}

// The state for a time: its point's own, or where one shorter step leads from there. `point_for`
// has claims of its own.
pub spec fn state_for<n>(
  trace: Trace<n>,
  time: F64,
  rates: pure fn(F64, [F64; n]) -> [F64; n] uses nothing,
) -> [F64; n] {
  opaque

  point = trace.point_for(time)
  (from, state) = (time_of(trace, point), state_of(trace, point, rates))
  if time == from { state } else { method.after_step_between(from, time, state, rates) }
}
