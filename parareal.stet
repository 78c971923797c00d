// Integrates one long history on all cores, by the parareal method.

pub module

import ./engine/estimate as estimates { is_finite }
import ./engine/plan as plans
import ./engine/runge_kutta
import ./models/star

pub type Count = plans.Count
pub type NotFinite = estimates.NotFinite
pub type Plan = plans.Plan
pub type PlanError = plans.PlanError
pub type Star = star.Star

// Runs the accurate integrator alone, on one core, and returns the state at each boundary.
// `rates(time, state)` is the model: it says how fast each component of the state is changing.
pub fn integrate_serially<n>(
  plan: Plan,
  start: [F64; n],
  rates: pure fn(F64, [F64; n]) -> [F64; n] uses nothing,
) -> List<[F64; n]> fails NotFinite {
  if not is_finite(start) { fail NotFinite { boundary: 0 } }

  fine = plans.fine_grid(plan)
  var states: List<[F64; n]> = [start]
  for slice in 0..plan.slices {
    end = runge_kutta.cross_slice(fine, slice, states[slice], rates)
    if not is_finite(end) { fail NotFinite { boundary: slice + 1 } }
    states.push(end)
  }

  states
}
