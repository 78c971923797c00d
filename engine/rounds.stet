// Makes the forecast, and then runs one round after another.
//
// The engine's functions that have a `proved require` are `internal`, and are reached through here.
// If one were `pub`, each program that used the package would have to prove it again for its own
// model.

import ./bands as banding { Bands, schedule_for }
import ./estimate as estimates { Estimate, NotFinite }
import ./method
import ./plan as plans { Plan }

// Runs until a round's change is below the tolerance, or the limit is reached. Returns the last
// round's estimate and its change.
pub fn run<n>(
  plan: Plan,
  start: [F64; n],
  rates: pure fn(F64, [F64; n]) -> [F64; n] uses nothing,
  tolerance: F64,
  scales: [F64?],
  round_limit: Size,
  may_group: Bool,
) -> (Estimate<n>, F64) fails NotFinite {
  require round_limit <= plan.slices

  spec problem = method.problem_of(plan, start)
  claim if succeeds {
    result.0.slices == plan.slices and result.0.rounds <= round_limit
  }

  claim if succeeds {
    (estimate, change) = result
    problem.is_estimate(estimate.states, estimate.rounds, rates)
      and identical(change, problem.change(estimate.rounds, scales, rates))
      and problem.is_unconverged_before(estimate.rounds, tolerance, scales, rates)
      and (change < tolerance or estimate.rounds == round_limit)
  }

  claim if fails NotFinite { boundary } {
    problem.first_blows_up_at(boundary, rates)
      and boundary <= round_limit
      and problem.is_unconverged_before(boundary, tolerance, scales, rates)
  }

  var estimate = Estimate.new(plan.slices, start)
  var bands = Bands.new(plan, start, schedule_for<n>(plan, may_group))
  bands.sweep(edit estimate, is_last: round_limit == 0, rates)
  proof estimates.swept_is_estimate(estimate, problem, rates)

  var change = F64.infinity()
  while estimate.rounds < round_limit and not (change < tolerance) {
    invariant estimate.slices == plan.slices and estimate.rounds <= round_limit
    invariant estimate.rounds == round_limit or bands.are_ready_to_rerun(estimate.rounds, rates)
    invariant estimate.follows(problem, rates) and estimate.is_swept_to(plan.slices)
    invariant problem.is_estimate(estimate.states, estimate.rounds, rates)
    invariant every k in 0..=estimate.rounds { method.is_finite(problem.serial_state(k, rates)) }
    invariant identical(change, problem.change(estimate.rounds, scales, rates))
    invariant problem.is_unconverged_before(estimate.rounds, tolerance, scales, rates)
    decreases round_limit - estimate.rounds

    estimate.settle(bands.rerun(rates))
    bands.sweep(edit estimate, is_last: estimate.rounds == round_limit, rates)
    change = estimate.change(scales)
    proof {
      estimates.swept_is_estimate(estimate, problem, rates)
      method.change_of_estimates(
        problem, estimate.rounds, estimate.earlier, estimate.states, scales, rates,
      )
    }
  }

  (estimate, change)
}
