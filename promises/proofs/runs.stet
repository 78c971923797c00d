// Lemmas about a round's estimate, and the moves that its change measures.

part of proved

// A round has only one estimate, which the method defines without scales.
pub proof fn a_round_has_one_estimate<n>(
  problem: Problem<n>,
  round: Int,
  states: [[F64; n]],
  others: [[F64; n]],
  rates: pure fn(F64, [F64; n]) -> [F64; n] uses nothing,
) {
  require problem.is_estimate(states, round, rates), problem.is_estimate(others, round, rates)
  claim identical(states, others)

  shorter = min(states.size, others.size)
  if shorter <= problem.fine.slices {
    prove identical(states.get(shorter), problem.guess(round, shorter, rates))
    prove identical(others.get(shorter), problem.guess(round, shorter, rates))
  }

  prove states.size == others.size
  prove every k in 0..states.size { identical(states[k], others[k]) } by {
    prove identical(states.get(k), problem.guess(round, k, rates))
    prove identical(others.get(k), problem.guess(round, k, rates))
  }
}

// A round whose change is below the tolerance was whole before and after, and hides no scaled move.
pub proof fn small_change_bounds_scaled_moves<n>(
  problem: Problem<n>,
  round: Int,
  earlier: [[F64; n]],
  states: [[F64; n]],
  scales: [F64?],
  tolerance: F64,
  rates: pure fn(F64, [F64; n]) -> [F64; n] uses nothing,
) {
  require problem.is_estimate(earlier, round - 1, rates), problem.is_estimate(states, round, rates)
  require every state in earlier { method.is_finite(state) }
  require every state in states { method.is_finite(state) }
  require are_valid(scales), problem.change(round, scales, rates) < tolerance
  claim are_scaled_moves_below(earlier, states, scales, tolerance)

  method.change_of_estimates(problem, round, earlier, states, scales, rates)
  small_change_bounds_every_move(earlier, states, scales, tolerance)
  change_bounds_each(earlier, states, scales, n)
  prove tolerance > 0.0
}

proof fn smaller_moves(largest: F64, size: F64) {
  require size >= 0.0, size.is_finite()
  claim every move: F64 {
    if 0.0 < move <= largest { move / size <= largest / size }
  }
}

proof fn largest_bounds_each<n>(earlier: [[F64; n]], states: [[F64; n]], i: Int, count: Int) {
  require 0 <= i < n, 0 <= count <= states.size, earlier.size == states.size
  require every k in 0..states.size { method.is_finite(states[k]) and method.is_finite(earlier[k]) }
  decreases count
  claim method.largest_size(states, i, count) >= 0.0
    and method.largest_size(states, i, count).is_finite()
  claim method.largest_move(earlier, states, i, count) >= 0.0
  claim every k in 0..count {
    0.0 <= (states[k][i] - earlier[k][i]).abs() <= method.largest_move(earlier, states, i, count)
  }

  if count > 0 { largest_bounds_each(earlier, states, i, count - 1) }
}

proof fn change_bounds_each<n>(
  earlier: [[F64; n]],
  states: [[F64; n]],
  scales: [F64?],
  components: Int,
) {
  require are_valid(scales)
  require 0 <= components <= n, earlier.size == states.size
  require every k in 0..states.size { method.is_finite(states[k]) and method.is_finite(earlier[k]) }
  decreases components
  claim method.change_between(earlier, states, scales, components) >= 0.0
  claim every i in 0..components {
    moved = method.largest_move(earlier, states, i, states.size)
    moved == 0.0
      or moved / method.yardstick(states, scales, i)
        <= method.change_between(earlier, states, scales, components)
  }

  if components > 0 {
    change_bounds_each(earlier, states, scales, components - 1)
    i = components - 1
    largest_bounds_each(earlier, states, i, states.size)
    prove method.yardstick(states, scales, i) >= 0.0
      and method.yardstick(states, scales, i).is_finite()
  }
}
