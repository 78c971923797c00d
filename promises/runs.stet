// What's promised of a run, beyond the claims on `integrate`.

part of proved

// Runs one problem twice, with any options and scales for each run.
pub fn run_twice<n>(
  plan: Plan,
  start: [F64; n],
  rates: pure fn(F64, [F64; n]) -> [F64; n] uses nothing,
  options: Options,
  scales: [F64?],
  other_options: Options,
  other_scales: [F64?],
) -> (Outcome<n>, Outcome<n>) fails NotFinite {
  // Scales decide only when a run stops: after as many rounds, the states are the same.
  claim if succeeds {
    (history, other) = (history_in(result.0), history_in(result.1))
    if history.rounds == other.rounds { identical(history.states, other.states) }
  }

  // If a run converges early, its last round moved no scaled component by as much as the tolerance.
  // What that round began with is the history of a run that's one round shorter.
  claim if succeeds and result.0 is :converged(history) and history.rounds < plan.slices {
    earlier = history_in(result.1)
    if earlier.rounds == history.rounds - 1 {
      are_scaled_moves_below(earlier.states, history.states, scales, options.tolerance)
    }
  }

  outcome = parareal.integrate(plan, start, rates, options, scales)
  other = parareal.integrate(plan, start, rates, other_options, other_scales)
  proof {
    problem = method.problem_of(plan, start)
    (first, second) = (history_in(outcome), history_in(other))
    if second.rounds == first.rounds {
      a_round_has_one_estimate(problem, first.rounds, first.states, second.states, rates)
    }

    if second.rounds == first.rounds - 1 and first.last_change < options.tolerance {
      small_change_bounds_scaled_moves(
        problem, first.rounds, second.states, first.states, scales, options.tolerance, rates,
      )
    }
  }

  (outcome, other)
}

// A change that's below the tolerance hides no move: not in any component, or at any boundary.
pub proof fn small_change_bounds_every_move<n>(
  earlier: [[F64; n]],
  states: [[F64; n]],
  scales: [F64?],
  tolerance: F64,
) {
  require are_valid(scales)
  require earlier.size == states.size, method.change_between(earlier, states, scales, n) < tolerance
  require every k in 0..states.size { method.is_finite(states[k]) and method.is_finite(earlier[k]) }
  claim every k in 0..states.size {
    every i in 0..n {
      move = (states[k][i] - earlier[k][i]).abs()
      move == 0.0 or move / method.yardstick(states, scales, i) < tolerance
    }
  }

  change_bounds_each(earlier, states, scales, n)
  prove every i in 0..n {
    size = method.yardstick(states, scales, i)
    every k in 0..states.size {
      move = (states[k][i] - earlier[k][i]).abs()
      move == 0.0 or move / size < tolerance
    }
  } by {
    largest_bounds_each(earlier, states, i, states.size)
    smaller_moves(
      method.largest_move(earlier, states, i, states.size),
      method.yardstick(states, scales, i),
    )
  }
}

// The history of a run, however it ended.
spec fn history_in<n>(outcome: Outcome<n>) -> History<n> {
  match outcome {
    :converged(history) | :stopped_early(history) => history
  }
}

// Whether each move of a scaled component, divided by its scale, is below the tolerance.
pub spec fn are_scaled_moves_below<n>(
  earlier: [[F64; n]],
  states: [[F64; n]],
  scales: [F64?],
  tolerance: F64,
) -> Bool {
  earlier.size == states.size and every k in 0..states.size {
    every i in 0..n {
      if i < scales.size and scales[i] is some(scale) {
        (states[k][i] - earlier[k][i]).abs() / scale < tolerance
      }
    }
  }
}

// Whether these are scales that `integrate` accepts.
pub spec fn are_valid(scales: [F64?]) -> Bool {
  every entry in scales {
    if entry is some(scale) { scale.is_finite() and scale > 0.0 }
  }
}
