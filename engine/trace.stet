// A history's trace has a point at the start and after each fine step, up to its last boundary.
// Points are numbered from 0, and only those at boundaries are kept.

import ./plan as plans { Grid, Plan, StepNumber }
import ./trace_method

pub data Trace<n> { grid: Grid, boundary_states: [[F64; n]] }
  where 1 <= boundary_states.size <= grid.slices + 1

pub fn Trace.new<n>(plan: Plan, boundary_states: [[F64; n]]) -> Trace<n> {
  require 1 <= boundary_states.size <= plan.slices + 1

  Trace { grid: plans.fine_grid(plan), boundary_states }
}

pub fn Trace.last_point<n>(self) -> StepNumber { @grid.steps_before(@boundary_states.size - 1) }

pub inline fn Trace.time_of<n>(self, point: StepNumber) -> F64 {
  claim identical(result, trace_method.time_of(self, point))

  @grid.time_of(point)
}

// Whether a time is in the history. A NaN isn't.
pub fn Trace.covers<n>(self, time: F64) -> Bool {
  claim result == trace_method.is_in_history(self, time)

  (first, last) = (@time_of(0), @time_of(@last_point()))
  first <= time <= last or last <= time <= first
}

// The last point that isn't past a time in the history. Dividing by the step size could miss it,
// since times round, and many points may share one. It's inline so that a user's build, which reads
// no claims, sees the result's range.
pub inline fn Trace.point_for<n>(self, time: F64) -> StepNumber {
  claim result <= trace_method.last_point(self)
  claim result == 0 or not trace_method.is_past(self, result, time)
  claim result == trace_method.last_point(self) or trace_method.is_past(self, result + 1, time)

  var low: StepNumber = 0, high = @last_point()
  while low < high {
    decreases high - low

    middle = high - (high - low) / 2
    if @grid.is_past(@time_of(middle), time) { high = middle - 1 } else { low = middle }
  }

  low
}
