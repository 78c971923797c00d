// Lemmas about the method.

part of method

// Pausing between two steps changes nothing.
pub proof fn steps_join<n>(
  grid: Grid,
  first: Int,
  done: Int,
  next: Int,
  more: Int,
  start: [F64; n],
  rates: pure fn(F64, [F64; n]) -> [F64; n] uses nothing,
) {
  require done >= 0, more >= 0, next == first + done

  about after_steps(grid, next, more, after_steps(grid, first, done, start, rates), rates)
  claim identical(
    after_steps(grid, next, more, after_steps(grid, first, done, start, rates), rates),
    after_steps(grid, first, done + more, start, rates),
  )
}

// Once a round has no guess for a boundary, it has none for any later one.
pub proof fn guesses_stop<n>(
  problem: Problem<n>,
  round: Int,
  boundary: Int,
  last: Int,
  rates: pure fn(F64, [F64; n]) -> [F64; n] uses nothing,
) {
  require boundary >= 0, problem.guess(round, boundary, rates) is none
  decreases last - boundary
  claim every k in boundary..=last { problem.guess(round, k, rates) is none }

  if last > boundary { guesses_stop(problem, round, boundary, last - 1, rates) }
}

pub proof fn change_of_estimates<n>(
  problem: Problem<n>,
  round: Int,
  earlier: [[F64; n]],
  states: [[F64; n]],
  scales: [F64?],
  rates: pure fn(F64, [F64; n]) -> [F64; n] uses nothing,
) {
  require problem.is_estimate(earlier, round - 1, rates), problem.is_estimate(states, round, rates)
  claim identical(
    problem.change(round, scales, rates),
    if min(earlier.size, states.size) > problem.fine.slices {
      change_between(earlier, states, scales, n)
    } else {
      F64.infinity()
    },
  )
}
