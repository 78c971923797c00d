// A trace and its readings as they're defined, a point at a time, with no thought for speed. None
// of this is built. The claims on the engine say that it gives these answers, bit for bit.

import ./cycles { Cycle }
import ./method
import ./plan { max_steps }
import ./trace as traces { Trace }

pub spec fn last_point<n>(trace: Trace<n>) -> Int {
  (trace.boundary_states.size - 1) * trace.grid.steps_per_slice
}

pub spec fn time_of<n>(trace: Trace<n>, point: Int) -> F64 {
  if point == trace.grid.slices * trace.grid.steps_per_slice { return trace.grid.end_time }

  // No point is outside this range.
  method.time_after(trace.grid, F64(max(0, min(point, max_steps))))
}

// Where accurate steps lead from the last boundary that isn't past the point.
pub spec fn state_of<n>(
  trace: Trace<n>,
  point: Int,
  rates: pure fn(F64, [F64; n]) -> [F64; n] uses nothing,
) -> [F64; n] {
  boundary = point / trace.grid.steps_per_slice
  first = boundary * trace.grid.steps_per_slice
  start = trace.boundary_states.get(boundary) else return [F64.nan(); n]
  method.after_steps(trace.grid, first, point - first, start, rates)
}

pub spec fn is_in_history<n>(trace: Trace<n>, time: F64) -> Bool {
  (start, end) = (time_of(trace, 0), time_of(trace, last_point(trace)))
  min(start, end) <= time <= max(start, end)
}

pub spec fn is_past<n>(trace: Trace<n>, point: Int, time: F64) -> Bool {
  if trace.grid.start_time <= trace.grid.end_time {
    time_of(trace, point) > time
  } else {
    time_of(trace, point) < time
  }
}

// The state for a time: its point's own, or where one shorter step leads from there. `point_for`
// has claims of its own.
pub spec fn state_for<n>(
  trace: Trace<n>,
  time: F64,
  rates: pure fn(F64, [F64; n]) -> [F64; n] uses nothing,
) -> [F64; n] {
  opaque

  point = trace.point_for(time)
  (from, state) = (time_of(trace, point), state_of(trace, point, rates))
  if time == from { state } else { method.after_step_between(from, time, state, rates) }
}

// A point's time and value, and whether its state is finite.
pub spec data CurvePoint { time: F64, value: F64, has_finite_state: Bool }

pub spec fn CurvePoint.is_finite(self) -> Bool { @has_finite_state and @value.is_finite() }

pub spec fn curve_point<n>(
  trace: Trace<n>,
  point: Int,
  rates: pure fn(F64, [F64; n]) -> [F64; n] uses nothing,
  quantity: pure fn(F64, [F64; n]) -> F64 uses nothing,
) -> CurvePoint {
  (time, state) = (time_of(trace, point), state_of(trace, point, rates))
  CurvePoint { time, value: quantity(time, state), has_finite_state: method.is_finite(state) }
}

// A quantity at every point of a trace, and the level that its rises cross.
pub spec data Curve { points: List<CurvePoint>, level: F64 }

pub spec fn curve_of<n>(
  trace: Trace<n>,
  rates: pure fn(F64, [F64; n]) -> [F64; n] uses nothing,
  quantity: pure fn(F64, [F64; n]) -> F64 uses nothing,
  level: F64,
) -> Curve {
  opaque

  claim identical(result.level, level) and result.points.size == last_point(trace) + 1
  claim every k, point in result.points { identical(point, curve_point(trace, k, rates, quantity)) }

  points = range_list(0, last_point(trace) + 1).map(k => curve_point(trace, k, rates, quantity))
  Curve { points, level }
}

pub spec fn Curve.is_finite_in(self, first: Int, end: Int) -> Bool {
  0 <= first and end <= @points.size and every k in first..end { @points[k].is_finite() }
}

// Whether this is the time of the first point that isn't finite, of those from `first` on.
pub spec fn Curve.first_blows_up_at(self, time: F64, first: Int) -> Bool {
  any k, point in @points {
    k >= first and not point.is_finite() and identical(point.time, time) and @is_finite_in(first, k)
  }
}

// Whether these are all of the curve's cycles, in order.
pub spec fn Curve.has_cycles(self, found: [Cycle]) -> Bool {
  rises = @rises(0, @points.size - 1)
  found.size == max(rises.size - 1, 0)
    and every k, cycle in found { @is_cycle(cycle, rises[k], rises[k + 1]) }
}

// Whether this is the cycle between the rises whose upper points are `first` and `end`.
pub spec fn Curve.is_cycle(self, cycle: Cycle, first: Int, end: Int) -> Bool {
  0 < first < end < @points.size
    and identical(cycle.rise_time, @rise_time(first))
    and identical(cycle.period, (@rise_time(end) - @rise_time(first)).abs())
    and identical(cycle.lowest, @points[@lowest_point(first, end)].value)
    and identical(cycle.highest, @points[@highest_point(first, end)].value)
    and identical(cycle.time_of_highest, @points[@highest_point(first, end)].time)
}

// The upper point of each rise between two points, in order.
pub spec fn Curve.rises(self, from: Int, to: Int) -> [Int] {
  require 0 <= from, to < @points.size
  decreases to - from
  claim every k in result { from < k <= to }
  claim every i in 1..result.size { result[i - 1] < result[i] }

  if to <= from { return [] }
  earlier = @rises(from, to - 1)
  if @points[to - 1].value < @level <= @points[to].value { earlier + [to] } else { earlier }
}

// Where the straight line into this point meets the level. Values that are too far apart to
// subtract are halved.
pub spec fn Curve.rise_time(self, k: Int) -> F64 {
  opaque

  require 0 < k < @points.size

  (lower, upper) = (@points[k - 1], @points[k])
  scale = if (upper.value - lower.value).is_finite() { 1.0 } else { 0.5 }
  fraction = (scale * @level - scale * lower.value) / (scale * upper.value - scale * lower.value)
  if fraction == 1.0 { upper.time } else { fraction.mul_add(upper.time - lower.time, lower.time) }
}

// The first of the points in `first..end` that has their lowest value.
pub spec fn Curve.lowest_point(self, first: Int, end: Int) -> Int {
  require 0 <= first < end <= @points.size
  decreases end - first
  claim first <= result < end

  if end == first + 1 { return first }
  earlier = @lowest_point(first, end - 1)
  if @points[end - 1].value < @points[earlier].value { end - 1 } else { earlier }
}

// The first of the points in `first..end` that has their highest value.
pub spec fn Curve.highest_point(self, first: Int, end: Int) -> Int {
  require 0 <= first < end <= @points.size
  decreases end - first
  claim first <= result < end

  if end == first + 1 { return first }
  earlier = @highest_point(first, end - 1)
  if @points[end - 1].value > @points[earlier].value { end - 1 } else { earlier }
}
