// Takes the package's answers apart, for a test or a program to compare.

import ../../parareal { Cycle, History, Options, Outcome, Plan }

// The history of a run, however it ended.
pub fn history_in<n>(outcome: Outcome<n>) -> History<n> {
  match outcome {
    :converged(history) | :stopped_early(history) => history
  }
}

// The history of a run that has to converge.
pub fn converged<n>(outcome: Outcome<n>) -> History<n> {
  :converged(history) = outcome else panic("the run stopped early")
  history
}

// A history's states after at most so many rounds.
pub fn states_after<n>(
  plan: Plan,
  start: [F64; n],
  rates: pure fn(F64, [F64; n]) -> [F64; n] uses nothing,
  max_rounds: Size,
) -> List<[F64; n]> {
  history_in(parareal.integrate(plan, start, rates, Options { tolerance: 0.0, max_rounds })).states
}

pub fn numbers_in(cycle: Cycle) -> [F64; 5] {
  [cycle.rise_time, cycle.period, cycle.lowest, cycle.highest, cycle.time_of_highest]
}

// Unlike floats, these tell 0 from -0.
pub fn bits_of<n>(states: [[F64; n]]) -> List<List<u64>> {
  states.map(state => state.map(x => x.bits()))
}

// All of an outcome, with each float as its bits: a summary, and then a line for each boundary.
pub fn in_full<n>(outcome: Outcome<n>) -> Text {
  history = history_in(outcome)
  if history.times.size != history.states.size { panic("the times don't match the states") }

  ending = if outcome is :converged(_) { "converged" } else { "stopped early" }
  var text = "{ending} after {history.rounds} rounds, change {history.last_change.bits()}"
  for boundary, bits in bits_of(history.states) {
    text.add("\n{history.times[boundary].bits()} {bits}")
  }

  text
}

// The most that two lists of states differ in any component. It's NaN if either has a NaN.
pub fn largest_gap<n>(a: [[F64; n]], b: [[F64; n]]) -> F64 {
  require a.size == b.size

  var gap = 0.0
  for k in 0..a.size {
    for i in 0..n { gap = max(gap, (a[k][i] - b[k][i]).abs()) }
  }

  gap
}
