// Reads a trace's states at times that the caller chooses.

import parallel
import ./estimate { is_finite }
import ./plan { StepNumber }
import ./runge_kutta
import ./trace as traces { Trace }

// The time at this index of the caller's list isn't finite, or is outside the history.
pub data TimeOutside { index: Int, time: F64 }

TimeOutside is Shown {
  fn text(self) -> LogLine { "the time {@time}, at index {@index}, isn't in the history" }
}

// The state for the time at this index of the caller's list holds a NaN or an infinity.
pub data StateNotFinite { index: Int, time: F64 }

StateNotFinite is Shown {
  fn text(self) -> LogLine {
    "the state for the time {@time}, at index {@index}, isn't finite"
  }
}

// An entry of the caller's list, and the point that its time takes.
data Request { index: Size, time: F64, point: StepNumber }

pub fn states_at<n>(
  trace: Trace<n>,
  rates: pure fn(F64, [F64; n]) -> [F64; n] uses nothing,
  times: [F64],
) -> List<[F64; n]> fails TimeOutside | StateNotFinite {
  if times.find_where(time => not trace.covers(time)) is some(index) {
    fail TimeOutside { index, time: times[index] }
  }

  states = read_slices(trace, rates, times)
  if states.find_where(state => not is_finite(state)) is some(index) {
    fail StateNotFinite { index, time: times[index] }
  }

  states
}

// Shares out just the slices that have a time in them.
fn read_slices<n>(
  trace: Trace<n>,
  rates: pure fn(F64, [F64; n]) -> [F64; n] uses nothing,
  times: [F64],
) -> List<[F64; n]> {
  var requests = parallel.filled_by(times.size, index => {
    Request { index, time: times[index], point: trace.point_for(times[index]) }
  })

  requests.sort_by_int(request => request.point)
  by_slice = requests.chunks_by(request => request.point / trace.grid.steps_per_slice)
  answers = parallel.map(by_slice, group => read_slice(trace, rates, group))

  var states = List.filled(times.size, [0.0; n])
  for g, group in by_slice {
    for k, request in group { states[request.index] = answers[g][k] }
  }

  states
}

// Answers one slice's requests, which are in order, in one pass. The pass never goes on from a
// shorter step, so no request can disturb another.
fn read_slice<n>(
  trace: Trace<n>,
  rates: pure fn(F64, [F64; n]) -> [F64; n] uses nothing,
  requests: [Request],
) -> List<[F64; n]> {
  slice = requests[0].point / trace.grid.steps_per_slice
  var point = trace.grid.steps_before(slice), state = trace.boundary_states[slice]
  var answers = List<[F64; n]>()
  for request in requests {
    state = runge_kutta.advance(trace.grid, point, request.point - point, state, rates)
    point = request.point
    answers.push(runge_kutta.step_between(trace.time_of(point), request.time, state, rates))
  }

  answers
}
