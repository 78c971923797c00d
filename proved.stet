// Proofs that no program of this project calls for. None of this is built.

import ./engine/method
import ./parareal { NotFinite, Options, Outcome, Plan }

spec fn are_valid(scales: [F64?]) -> Bool {
  every entry in scales {
    if entry is some(scale) { scale.is_finite() and scale > 0.0 }
  }
}

// A change that's below the tolerance hides no move: not in any component, or at any boundary.
pub proof fn small_change_bounds_every_move<n>(
  earlier: [[F64; n]],
  states: [[F64; n]],
  scales: [F64?],
  tolerance: F64,
) {
  require are_valid(scales)
  require earlier.size == states.size, method.change_between(earlier, states, scales, n) < tolerance
  require every k in 0..states.size { method.is_finite(states[k]) and method.is_finite(earlier[k]) }
  claim every k in 0..states.size {
    every i in 0..n {
      move = (states[k][i] - earlier[k][i]).abs()
      move == 0.0 or move / method.yardstick(states, scales, i) < tolerance
    }
  }

  change_bounds_each(earlier, states, scales, n)
  prove every i in 0..n {
    size = method.yardstick(states, scales, i)
    every k in 0..states.size {
      move = (states[k][i] - earlier[k][i]).abs()
      move == 0.0 or move / size < tolerance
    }
  } by {
    largest_bounds_each(earlier, states, i, states.size)
    smaller_moves(
      method.largest_move(earlier, states, i, states.size),
      method.yardstick(states, scales, i),
    )
  }
}

proof fn smaller_moves(largest: F64, size: F64) {
  require size >= 0.0, size.is_finite()
  claim every move: F64 {
    if 0.0 < move <= largest { move / size <= largest / size }
  }
}

proof fn largest_bounds_each<n>(earlier: [[F64; n]], states: [[F64; n]], i: Int, count: Int) {
  require 0 <= i < n, 0 <= count <= states.size, earlier.size == states.size
  require every k in 0..states.size { method.is_finite(states[k]) and method.is_finite(earlier[k]) }
  decreases count
  claim method.largest_size(states, i, count) >= 0.0
    and method.largest_size(states, i, count).is_finite()
  claim method.largest_move(earlier, states, i, count) >= 0.0
  claim every k in 0..count {
    0.0 <= (states[k][i] - earlier[k][i]).abs() <= method.largest_move(earlier, states, i, count)
  }

  if count > 0 { largest_bounds_each(earlier, states, i, count - 1) }
}

proof fn change_bounds_each<n>(
  earlier: [[F64; n]],
  states: [[F64; n]],
  scales: [F64?],
  components: Int,
) {
  require are_valid(scales)
  require 0 <= components <= n, earlier.size == states.size
  require every k in 0..states.size { method.is_finite(states[k]) and method.is_finite(earlier[k]) }
  decreases components
  claim method.change_between(earlier, states, scales, components) >= 0.0
  claim every i in 0..components {
    moved = method.largest_move(earlier, states, i, states.size)
    moved == 0.0
      or moved / method.yardstick(states, scales, i)
        <= method.change_between(earlier, states, scales, components)
  }

  if components > 0 {
    change_bounds_each(earlier, states, scales, components - 1)
    largest_bounds_each(earlier, states, components - 1, states.size)
  }
}

// A generic function is proved for any model with 1, 3 or 16 components. These add the other ways
// of taking steps: eight joined lanes, and a model that's too large for lanes.
pub fn run_6_components(
  plan: Plan,
  start: [F64; 6],
  rates: pure fn(F64, [F64; 6]) -> [F64; 6] uses nothing,
  options: Options,
  scales: [F64?],
) -> Outcome<6> fails NotFinite {
  _ = parareal.integrate_serially(plan, start, rates)
  parareal.integrate(plan, start, rates, options, scales)
}

pub fn run_25_components(
  plan: Plan,
  start: [F64; 25],
  rates: pure fn(F64, [F64; 25]) -> [F64; 25] uses nothing,
  options: Options,
  scales: [F64?],
) -> Outcome<25> fails NotFinite {
  _ = parareal.integrate_serially(plan, start, rates)
  parareal.integrate(plan, start, rates, options, scales)
}
