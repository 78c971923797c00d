// What's promised of a plan from totals, beyond the claims on `Plan.from_totals`.

part of proved

// Makes a plan from totals, and then another with that plan's counts.
pub fn plan_both_ways(
  start_time: F64,
  end_time: F64,
  fine_steps: Int,
  coarse_steps: Int,
) -> (Plan, Plan?) fails PlanError {
  // The second is never refused, and is the very same value. A run or a reading can't tell them
  // apart, so it gives the same answers for both.
  claim if succeeds { identical(result.1, result.0) }

  chosen = Plan.from_totals(start_time, end_time, fine_steps, coarse_steps)
  (fine, coarse) = (chosen.fine_steps_per_slice, chosen.coarse_steps_per_slice)
  counted = Plan.new(start_time, end_time, chosen.slices, fine, coarse) catch _ {
    return (chosen, none)
  }

  (chosen, counted)
}

// Runs any model in a plan from totals.
pub fn run_from_totals<n>(
  start_time: F64,
  end_time: F64,
  fine_steps: Int,
  coarse_steps: Int,
  start: [F64; n],
  rates: pure fn(F64, [F64; n]) -> [F64; n] uses nothing,
  options: Options,
  scales: [F64?],
) -> Outcome<n> fails PlanError | NotFinite {
  // However long the history is, and however badly it settles, its rounds and states are few.
  claim if succeeds {
    history_in(result).rounds <= 256 and history_in(result).states.size <= 257
  }

  plan = Plan.from_totals(start_time, end_time, fine_steps, coarse_steps)
  parareal.integrate(plan, start, rates, options, scales)
}
