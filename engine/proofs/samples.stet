// Why sorting the requests, and grouping them by slice, leaves none unanswered.

part of samples

spec fn states_for<n>(
  trace: Trace<n>,
  times: [F64],
  rates: pure fn(F64, [F64; n]) -> [F64; n] uses nothing,
) -> [[F64; n]] {
  opaque

  claim result.size == times.size and every i, time in times {
    identical(result[i], trace_method.state_for(trace, time, rates))
  }

  times.map(time => trace_method.state_for(trace, time, rates))
}

spec fn are_answered<n>(requests: [Request], states: [[F64; n]], wanted: [[F64; n]]) -> Bool {
  every request in requests {
    request.index < min(states.size, wanted.size)
      and identical(states[request.index], wanted[request.index])
  }
}

proof fn groups_lose_nothing<n>(
  requests: [Request],
  steps_per_slice: Int,
  states: [[F64; n]],
  wanted: [[F64; n]],
) {
  require steps_per_slice > 0
  require every group in requests.chunks_by(request => request.point / steps_per_slice) {
    are_answered(group, states, wanted)
  }

  decreases requests.size
  claim are_answered(requests, states, wanted)

  groups = requests.chunks_by(request => request.point / steps_per_slice)
  if requests.size > 0 {
    rest = requests[groups[0].size..]
    prove identical(groups[1..], rest.chunks_by(request => request.point / steps_per_slice))
    groups_lose_nothing(rest, steps_per_slice, states, wanted)
    prove identical(requests, groups[0] + rest)
  }
}

proof fn order_loses_nothing<n>(
  unsorted: [Request],
  requests: [Request],
  states: [[F64; n]],
  wanted: [[F64; n]],
) {
  require unsorted.size == states.size, wanted.size == states.size
  require every i, request in unsorted { request.index == i }
  require is_permutation(requests, unsorted), are_answered(requests, states, wanted)
  claim identical(states, wanted)

  prove every i in 0..states.size { identical(states[i], wanted[i]) } by {
    prove requests.has(unsorted[i])
  }
}
