// How far the estimate has got, and lemmas about it.

part of estimate

// As far as the sweep has got, the estimate is the method's. Ahead of that, it still has what the
// round before left.
pub spec fn Estimate.follows<n>(
  self,
  problem: Problem<n>,
  rates: pure fn(F64, [F64; n]) -> [F64; n] uses nothing,
) -> Bool {
  @slices == problem.fine.slices
    and problem.is_estimate(@earlier, @rounds - 1, rates)
    and (every k in 0..=@next_slice { identical(@states.get(k), problem.guess(@rounds, k, rates)) })
    and (every slice in @rounds..@next_slice {
      identical(@forecasts.get(slice), method.across(problem.coarse, slice, @states[slice], rates))
    })
    and every slice in @next_slice..min(@slices, @earlier.size) {
      identical(@forecasts.get(slice), method.across(problem.coarse, slice, @earlier[slice], rates))
    }
}

// Whether the sweep has reached this boundary, or has stopped short.
pub spec fn Estimate.is_swept_to<n>(self, boundary: Int) -> Bool {
  @next_slice >= min(boundary, @states.size)
}

pub proof fn swept_is_estimate<n>(
  estimate: Estimate<n>,
  problem: Problem<n>,
  rates: pure fn(F64, [F64; n]) -> [F64; n] uses nothing,
) {
  require estimate.follows(problem, rates), estimate.is_swept_to(estimate.slices)
  claim problem.is_estimate(estimate.states, estimate.rounds, rates)
  claim every k in 0..=estimate.rounds {
    identical(estimate.states[k], problem.serial_state(k, rates))
  }
}

proof fn unchanged_states_have_not_moved<n>(earlier: [[F64; n]], states: [[F64; n]], count: Int) {
  require 0 <= count <= min(earlier.size, states.size)
  require every k in 0..count {
    identical(states[k], earlier[k]) and method.is_finite(states[k])
  }

  decreases count
  claim every i in 0..n {
    identical(method.largest_move(earlier, states, i, count), 0.0)
  }

  if count > 0 {
    unchanged_states_have_not_moved(earlier, states, count - 1)
    prove every x in states[count - 1] { identical((x - x).abs(), 0.0) }
  }
}
