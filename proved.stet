// Proofs that no program of this project calls for. None of this is built.

import ./engine/method { Problem }
import ./engine/trace as traces { Trace }
import ./engine/trace_method { Curve }
import ./parareal {
  Cycle, History, NotFinite, Options, Outcome, Plan, PlanError, PointNotFinite, StateNotFinite,
  TimeOutside,
}

// Makes a plan from totals, and then another with that plan's counts.
pub fn plan_both_ways(
  start_time: F64,
  end_time: F64,
  fine_steps: Int,
  coarse_steps: Int,
) -> (Plan, Plan?) fails PlanError {
  // The second is never refused, and is the very same value. A run or a reading can't tell them
  // apart, so it gives the same answers for both.
  claim if succeeds { identical(result.1, result.0) }

  chosen = Plan.from_totals(start_time, end_time, fine_steps, coarse_steps)
  (fine, coarse) = (chosen.fine_steps_per_slice, chosen.coarse_steps_per_slice)
  counted = Plan.new(start_time, end_time, chosen.slices, fine, coarse) catch _ {
    return (chosen, none)
  }

  (chosen, counted)
}

// Runs any model in a plan from totals.
pub fn run_from_totals<n>(
  start_time: F64,
  end_time: F64,
  fine_steps: Int,
  coarse_steps: Int,
  start: [F64; n],
  rates: pure fn(F64, [F64; n]) -> [F64; n] uses nothing,
  options: Options,
  scales: [F64?],
) -> Outcome<n> fails PlanError | NotFinite {
  // However long the history is, and however badly it settles, its rounds and states are few.
  claim if succeeds {
    history_of(result).rounds <= 256 and history_of(result).states.size <= 257
  }

  plan = Plan.from_totals(start_time, end_time, fine_steps, coarse_steps)
  parareal.integrate(plan, start, rates, options, scales)
}

// Runs one problem twice, with any options and scales for each run.
pub fn run_twice<n>(
  plan: Plan,
  start: [F64; n],
  rates: pure fn(F64, [F64; n]) -> [F64; n] uses nothing,
  options: Options,
  scales: [F64?],
  other_options: Options,
  other_scales: [F64?],
) -> (Outcome<n>, Outcome<n>) fails NotFinite {
  // Scales decide only when a run stops: after as many rounds, the states are the same.
  claim if succeeds {
    (history, other) = (history_of(result.0), history_of(result.1))
    if history.rounds == other.rounds { identical(history.states, other.states) }
  }

  // If a run converges early, its last round moved no scaled component by as much as the tolerance.
  // What that round began with is the history of a run that's one round shorter.
  claim if succeeds and result.0 is :converged(history) and history.rounds < plan.slices {
    earlier = history_of(result.1)
    if earlier.rounds == history.rounds - 1 {
      are_scaled_moves_below(earlier.states, history.states, scales, options.tolerance)
    }
  }

  outcome = parareal.integrate(plan, start, rates, options, scales)
  other = parareal.integrate(plan, start, rates, other_options, other_scales)
  proof {
    problem = method.problem_of(plan, start)
    (first, second) = (history_of(outcome), history_of(other))
    if second.rounds == first.rounds {
      a_round_has_one_estimate(problem, first.rounds, first.states, second.states, rates)
    }

    if second.rounds == first.rounds - 1 and first.last_change < options.tolerance {
      small_change_bounds_scaled_moves(
        problem, first.rounds, second.states, first.states, scales, options.tolerance, rates,
      )
    }
  }

  (outcome, other)
}

spec fn history_of<n>(outcome: Outcome<n>) -> History<n> {
  match outcome {
    :converged(history) | :stopped_early(history) => history
  }
}

// Whether each move of a scaled component, divided by its scale, is below the tolerance.
pub spec fn are_scaled_moves_below<n>(
  earlier: [[F64; n]],
  states: [[F64; n]],
  scales: [F64?],
  tolerance: F64,
) -> Bool {
  earlier.size == states.size and every k in 0..states.size {
    every i in 0..n {
      if i < scales.size and scales[i] is some(scale) {
        (states[k][i] - earlier[k][i]).abs() / scale < tolerance
      }
    }
  }
}

// A round has only one estimate, which the method defines without scales.
pub proof fn a_round_has_one_estimate<n>(
  problem: Problem<n>,
  round: Int,
  states: [[F64; n]],
  others: [[F64; n]],
  rates: pure fn(F64, [F64; n]) -> [F64; n] uses nothing,
) {
  require problem.is_estimate(states, round, rates), problem.is_estimate(others, round, rates)
  claim identical(states, others)

  shorter = min(states.size, others.size)
  if shorter <= problem.fine.slices {
    prove identical(states.get(shorter), problem.guess(round, shorter, rates))
    prove identical(others.get(shorter), problem.guess(round, shorter, rates))
  }

  prove states.size == others.size
  prove every k in 0..states.size { identical(states[k], others[k]) } by {
    prove identical(states.get(k), problem.guess(round, k, rates))
    prove identical(others.get(k), problem.guess(round, k, rates))
  }
}

// A round whose change is below the tolerance was whole before and after, and hides no scaled move.
pub proof fn small_change_bounds_scaled_moves<n>(
  problem: Problem<n>,
  round: Int,
  earlier: [[F64; n]],
  states: [[F64; n]],
  scales: [F64?],
  tolerance: F64,
  rates: pure fn(F64, [F64; n]) -> [F64; n] uses nothing,
) {
  require problem.is_estimate(earlier, round - 1, rates), problem.is_estimate(states, round, rates)
  require every state in earlier { method.is_finite(state) }
  require every state in states { method.is_finite(state) }
  require are_valid(scales), problem.change(round, scales, rates) < tolerance
  claim are_scaled_moves_below(earlier, states, scales, tolerance)

  method.change_of_estimates(problem, round, earlier, states, scales, rates)
  small_change_bounds_every_move(earlier, states, scales, tolerance)
  change_bounds_each(earlier, states, scales, n)
  prove tolerance > 0.0
}

pub spec fn are_valid(scales: [F64?]) -> Bool {
  every entry in scales {
    if entry is some(scale) { scale.is_finite() and scale > 0.0 }
  }
}

// A change that's below the tolerance hides no move: not in any component, or at any boundary.
pub proof fn small_change_bounds_every_move<n>(
  earlier: [[F64; n]],
  states: [[F64; n]],
  scales: [F64?],
  tolerance: F64,
) {
  require are_valid(scales)
  require earlier.size == states.size, method.change_between(earlier, states, scales, n) < tolerance
  require every k in 0..states.size { method.is_finite(states[k]) and method.is_finite(earlier[k]) }
  claim every k in 0..states.size {
    every i in 0..n {
      move = (states[k][i] - earlier[k][i]).abs()
      move == 0.0 or move / method.yardstick(states, scales, i) < tolerance
    }
  }

  change_bounds_each(earlier, states, scales, n)
  prove every i in 0..n {
    size = method.yardstick(states, scales, i)
    every k in 0..states.size {
      move = (states[k][i] - earlier[k][i]).abs()
      move == 0.0 or move / size < tolerance
    }
  } by {
    largest_bounds_each(earlier, states, i, states.size)
    smaller_moves(
      method.largest_move(earlier, states, i, states.size),
      method.yardstick(states, scales, i),
    )
  }
}

proof fn smaller_moves(largest: F64, size: F64) {
  require size >= 0.0, size.is_finite()
  claim every move: F64 {
    if 0.0 < move <= largest { move / size <= largest / size }
  }
}

proof fn largest_bounds_each<n>(earlier: [[F64; n]], states: [[F64; n]], i: Int, count: Int) {
  require 0 <= i < n, 0 <= count <= states.size, earlier.size == states.size
  require every k in 0..states.size { method.is_finite(states[k]) and method.is_finite(earlier[k]) }
  decreases count
  claim method.largest_size(states, i, count) >= 0.0
    and method.largest_size(states, i, count).is_finite()
  claim method.largest_move(earlier, states, i, count) >= 0.0
  claim every k in 0..count {
    0.0 <= (states[k][i] - earlier[k][i]).abs() <= method.largest_move(earlier, states, i, count)
  }

  if count > 0 { largest_bounds_each(earlier, states, i, count - 1) }
}

proof fn change_bounds_each<n>(
  earlier: [[F64; n]],
  states: [[F64; n]],
  scales: [F64?],
  components: Int,
) {
  require are_valid(scales)
  require 0 <= components <= n, earlier.size == states.size
  require every k in 0..states.size { method.is_finite(states[k]) and method.is_finite(earlier[k]) }
  decreases components
  claim method.change_between(earlier, states, scales, components) >= 0.0
  claim every i in 0..components {
    moved = method.largest_move(earlier, states, i, states.size)
    moved == 0.0
      or moved / method.yardstick(states, scales, i)
        <= method.change_between(earlier, states, scales, components)
  }

  if components > 0 {
    change_bounds_each(earlier, states, scales, components - 1)
    i = components - 1
    largest_bounds_each(earlier, states, i, states.size)
    prove method.yardstick(states, scales, i) >= 0.0
      and method.yardstick(states, scales, i).is_finite()
  }
}

// Reads one history twice, with any times for each reading.
pub fn read_twice<n>(
  plan: Plan,
  states: [[F64; n]],
  rates: pure fn(F64, [F64; n]) -> [F64; n] uses nothing,
  times: [F64],
  other_times: [F64],
) -> (List<[F64; n]>, List<[F64; n]>) fails TimeOutside | StateNotFinite {
  // The state for a time doesn't depend on which other times are asked for.
  claim if succeeds {
    every i, time in times {
      every k, other in other_times {
        if identical(time, other) { identical(result.0[i], result.1[k]) }
      }
    }
  }

  (
    parareal.states_at(plan, states, rates, times),
    parareal.states_at(plan, states, rates, other_times),
  )
}

// At a boundary, the trace has the history's own time and state.
pub proof fn trace_keeps_boundaries<n>(
  plan: Plan,
  states: [[F64; n]],
  rates: pure fn(F64, [F64; n]) -> [F64; n] uses nothing,
  boundary: Int,
) {
  require 0 <= boundary < states.size <= plan.slices + 1

  spec trace = Trace.new(plan, states)
  spec point = boundary * plan.fine_steps_per_slice
  claim identical(trace_method.time_of(trace, point), plan.boundary_time(boundary))
  claim identical(trace_method.state_of(trace, point, rates), states[boundary])
}

// From a boundary that agrees with the serial run until the next one, each point's state is the one
// that the serial run has after as many steps.
pub proof fn trace_follows_serial_run<n>(
  plan: Plan,
  states: [[F64; n]],
  rates: pure fn(F64, [F64; n]) -> [F64; n] uses nothing,
  boundary: Int,
  steps: Int,
) {
  require 0 <= boundary < states.size <= plan.slices + 1, 0 <= steps < plan.fine_steps_per_slice
  require identical(
    states[boundary],
    method.problem_of(plan, states[0]).serial_state(boundary, rates),
  )

  spec point = boundary * plan.fine_steps_per_slice + steps
  claim identical(
    trace_method.state_of(Trace.new(plan, states), point, rates),
    method.after_steps(method.problem_of(plan, states[0]).fine, 0, point, states[0], rates),
  )
}

// A cycle hides no point outside its range, and no earlier point that's as high. It spans the
// level, and its period isn't negative.
pub proof fn cycles_hide_nothing(curve: Curve, found: [Cycle], index: Int) {
  require curve.is_finite_in(0, curve.points.size), curve.has_cycles(found), 0 <= index < found.size

  spec cycle = found[index]
  spec rises = curve.rises(0, curve.points.size - 1)
  claim cycle.lowest < curve.level <= cycle.highest and not (cycle.period < 0.0)
  claim every k in rises[index]..rises[index + 1] {
    cycle.lowest <= curve.points[k].value <= cycle.highest
  }

  claim every k in rises[index]..curve.highest_point(rises[index], rises[index + 1]) {
    curve.points[k].value < cycle.highest
  }

  uppers = curve.rises(0, curve.points.size - 1)
  rises_cross_the_level(curve, curve.points.size - 1)
  extremes_bound_each(curve, uppers[index], uppers[index + 1])
}

proof fn rises_cross_the_level(curve: Curve, to: Int) {
  require to < curve.points.size
  decreases to
  claim every k in curve.rises(0, to) {
    curve.points[k - 1].value < curve.level <= curve.points[k].value
  }

  if to > 0 { rises_cross_the_level(curve, to - 1) }
}

proof fn extremes_bound_each(curve: Curve, first: Int, end: Int) {
  require first < end, 0 <= first, end <= curve.points.size
  require every k in first..end { curve.points[k].value.is_finite() }
  decreases end - first

  spec top = curve.highest_point(first, end)
  claim every k in first..end {
    curve.points[curve.lowest_point(first, end)].value
      <= curve.points[k].value
      <= curve.points[top].value
  }

  claim every k in first..top { curve.points[k].value < curve.points[top].value }

  if end > first + 1 { extremes_bound_each(curve, first, end - 1) }
}

// A generic function is proved for any model with 1, 3 or 16 components. These add the other ways
// of taking steps: eight joined lanes, and a model that's too large for lanes.
pub fn run_6_components(
  plan: Plan,
  start: [F64; 6],
  rates: pure fn(F64, [F64; 6]) -> [F64; 6] uses nothing,
  options: Options,
  scales: [F64?],
) -> Outcome<6> fails NotFinite {
  _ = parareal.integrate_serially(plan, start, rates)
  parareal.integrate(plan, start, rates, options, scales)
}

pub fn run_25_components(
  plan: Plan,
  start: [F64; 25],
  rates: pure fn(F64, [F64; 25]) -> [F64; 25] uses nothing,
  options: Options,
  scales: [F64?],
) -> Outcome<25> fails NotFinite {
  _ = parareal.integrate_serially(plan, start, rates)
  parareal.integrate(plan, start, rates, options, scales)
}

// A reading uses no lanes, so its only other way is the large model's.
pub fn read_25_components(
  plan: Plan,
  states: [[F64; 25]],
  rates: pure fn(F64, [F64; 25]) -> [F64; 25] uses nothing,
  times: [F64],
  quantity: pure fn(F64, [F64; 25]) -> F64 uses nothing,
  level: F64,
) -> List<[F64; 25]> fails PointNotFinite | TimeOutside | StateNotFinite {
  _ = parareal.find_cycles(plan, states, rates, quantity, level)
  parareal.states_at(plan, states, rates, times)
}
