// Reads a trace's states at times that the caller chooses.

part proofs/samples

import parallel
import ./finite { is_finite }
import ./plan { StepNumber }
import ./runge_kutta
import ./trace as traces { Trace }
import ./trace_method

// The time at this index of the caller's list isn't finite, or is outside the history.
pub data TimeOutside { index: Int, time: F64 }

TimeOutside is Shown {
  fn text(self) -> LogLine { "the time {@time}, at index {@index}, isn't in the history" }
}

// The state for the time at this index of the caller's list holds a NaN or an infinity.
pub data StateNotFinite { index: Int, time: F64 }

StateNotFinite is Shown {
  fn text(self) -> LogLine {
    "the state for the time {@time}, at index {@index}, isn't finite"
  }
}

// An entry of the caller's list, and the point that its time takes.
data Request { index: Size, time: F64, point: StepNumber }

// Its claims are on `parareal.states_at`, where a user reads them.
pub fn states_at<n>(
  trace: Trace<n>,
  rates: pure fn(F64, [F64; n]) -> [F64; n] uses nothing,
  times: [F64],
) -> List<[F64; n]> fails TimeOutside | StateNotFinite {
  if times.find_where(time => not trace.covers(time)) is some(index) {
    fail TimeOutside { index, time: times[index] }
  }

  var states = List.filled(times.size, [0.0; n])
  read_slices(trace, rates, times, edit states)
  if states.find_where(state => not is_finite(state)) is some(index) {
    fail StateNotFinite { index, time: times[index] }
  }

  states
}

// Sets each of `states` to the state for its time. The times are sorted and grouped by slice, and
// the groups are read on all cores. So a slice takes one pass, or none if it has no times.
fn read_slices<n>(
  trace: Trace<n>,
  rates: pure fn(F64, [F64; n]) -> [F64; n] uses nothing,
  times: [F64],
  edit states: [[F64; n]],
) {
  require states.size == times.size

  spec wanted = states_for(trace, times, rates)
  claim identical(states, wanted)

  requests = sorted_requests(trace, times)
  by_slice = requests.chunks_by(request => request.point / trace.grid.steps_per_slice)
  answers = parallel.map(by_slice, group => {
    read_in_turn(trace, rates, group.map(request => request.time))
  })

  prove every g, group in by_slice { are_answers_to(group, answers[g], wanted) }
  put_in_order(by_slice, answers, edit states)
  proof placing_mixes_nothing(by_slice, answers, states, wanted)
  proof groups_lose_nothing(requests, trace.grid.steps_per_slice, states, wanted)
  proof order_loses_nothing(requests, states, wanted)
}

// A request for each time, in the order of their points.
fn sorted_requests<n>(trace: Trace<n>, times: [F64]) -> List<Request> {
  claim every request in result { identical(times.get(request.index), request.time) }
  claim every i in 0..times.size { is_requested(i, result) }

  var requests = parallel.filled_by(times.size, index => {
    Request { index, time: times[index], point: trace.point_for(times[index]) }
  })

  spec unsorted = requests
  requests.sort_by_int(request => request.point)
  prove every i in 0..times.size { is_requested(i, requests) } by {
    prove requests.has(unsorted[i])
  }

  requests
}

// Puts each group's answers where its requests were in the caller's list.
fn put_in_order<n>(groups: [[Request]], answers: [List<[F64; n]>], edit states: [[F64; n]]) {
  require answers.size == groups.size

  proved require every g, group in groups {
    answers[g].size == group.size and every request in group { request.index < states.size }
  }

  claim every group in groups { are_placed(group, groups, answers, states) }

  for g, group in groups {
    invariant every done in 0..g { are_placed(groups[done], groups, answers, states) }

    spec before = states
    for k, request in group {
      invariant every i in 0..states.size {
        identical(states[i], before[i]) or is_answer_for(i, states[i], groups, answers)
      }

      invariant are_placed(group[..k], groups, answers, states)

      fits = request.index < states.size and k < answers[g].size

      // The check below stays, since a user's build doesn't repeat this proof.
      prove fits
      if not fits { panic("the answers don't match the requests") }

      states[request.index] = answers[g][k]
    }
  }
}

// Reads some times on one core. Each goes on from the last one's point if that's on its way, so one
// slice's times, in order, take one pass. None goes on from a shorter step, so none disturbs
// another.
fn read_in_turn<n>(
  trace: Trace<n>,
  rates: pure fn(F64, [F64; n]) -> [F64; n] uses nothing,
  times: [F64],
) -> List<[F64; n]> {
  claim result.size == times.size and every i, time in times {
    identical(result[i], trace_method.state_for(trace, time, rates))
  }

  var reached: StepNumber = 0, state = trace.boundary_states[0]
  var answers = List<[F64; n]>()
  for time in times {
    invariant identical(state, trace_method.state_of(trace, reached, rates))

    point = trace.point_for(time)
    boundary = point / trace.grid.steps_per_slice
    first = trace.grid.steps_before(boundary)
    if not (first <= reached <= point) {
      (reached, state) = (first, trace.boundary_states[boundary])
    }

    state = runge_kutta.take_steps(trace.grid, reached, point - reached, state, rates)
    reached = point
    answers.push(runge_kutta.step_between(trace.time_of(point), time, state, rates))
  }

  answers
}
