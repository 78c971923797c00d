// Why sorting the requests, and grouping them by slice, leaves none unanswered.

part of samples

spec fn states_for<n>(
  trace: Trace<n>,
  times: [F64],
  rates: pure fn(F64, [F64; n]) -> [F64; n] uses nothing,
) -> [[F64; n]] {
  opaque

  claim result.size == times.size and every i, time in times {
    identical(result[i], trace_method.state_for(trace, time, rates))
  }

  times.map(time => trace_method.state_for(trace, time, rates))
}

spec fn is_requested(index: Int, requests: [Request]) -> Bool {
  any request in requests { request.index == index }
}

// Whether these are the states that the requests want, in the requests' order.
spec fn are_answers_to<n>(requests: [Request], answers: [[F64; n]], wanted: [[F64; n]]) -> Bool {
  answers.size == requests.size and every k, request in requests {
    request.index < wanted.size and identical(answers[k], wanted[request.index])
  }
}

// Whether some request with this index got this state as its answer.
spec fn is_answer_for<n>(
  index: Int,
  state: [F64; n],
  groups: [[Request]],
  answers: [List<[F64; n]>],
) -> Bool {
  any g, group in groups {
    any k, request in group {
      request.index == index and g < answers.size and identical(answers[g].get(k), state)
    }
  }
}

// Whether the state at each request's index is an answer for that index.
spec fn are_placed<n>(
  requests: [Request],
  groups: [[Request]],
  answers: [List<[F64; n]>],
  states: [[F64; n]],
) -> Bool {
  every request in requests {
    request.index < states.size
      and is_answer_for(request.index, states[request.index], groups, answers)
  }
}

// Whether each request has the state that it wants, at its own index.
spec fn are_answered<n>(requests: [Request], states: [[F64; n]], wanted: [[F64; n]]) -> Bool {
  every request in requests {
    request.index < min(states.size, wanted.size)
      and identical(states[request.index], wanted[request.index])
  }
}

proof fn placing_mixes_nothing<n>(
  groups: [[Request]],
  answers: [List<[F64; n]>],
  states: [[F64; n]],
  wanted: [[F64; n]],
) {
  require answers.size == groups.size
  require every g, group in groups { are_answers_to(group, answers[g], wanted) }
  require every group in groups { are_placed(group, groups, answers, states) }
  claim every group in groups { are_answered(group, states, wanted) }
}

proof fn groups_lose_nothing<n>(
  requests: [Request],
  steps_per_slice: Int,
  states: [[F64; n]],
  wanted: [[F64; n]],
) {
  require steps_per_slice > 0
  require every group in requests.chunks_by(request => request.point / steps_per_slice) {
    are_answered(group, states, wanted)
  }

  decreases requests.size
  claim are_answered(requests, states, wanted)

  groups = requests.chunks_by(request => request.point / steps_per_slice)
  if requests.size > 0 {
    rest = requests[groups[0].size..]
    prove identical(groups[1..], rest.chunks_by(request => request.point / steps_per_slice))
    groups_lose_nothing(rest, steps_per_slice, states, wanted)
    prove identical(requests, groups[0] + rest)
  }
}

proof fn order_loses_nothing<n>(requests: [Request], states: [[F64; n]], wanted: [[F64; n]]) {
  require wanted.size == states.size, are_answered(requests, states, wanted)
  require every i in 0..states.size { is_requested(i, requests) }
  claim identical(states, wanted)

  prove every i in 0..states.size { identical(states[i], wanted[i]) } by {
    prove is_requested(i, requests)
  }
}
