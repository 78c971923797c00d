// What the tests of both readings share.

import ../../parareal { Options, Plan }

// A history's states after at most so many rounds.
pub fn states_after<n>(
  plan: Plan,
  start: [F64; n],
  rates: pure fn(F64, [F64; n]) -> [F64; n] uses nothing,
  max_rounds: Size,
) -> List<[F64; n]> {
  match parareal.integrate(plan, start, rates, Options { tolerance: 0.0, max_rounds }) {
    :converged(history) | :stopped_early(history) => history.states
  }
}

pub fn bits_of<n>(states: [[F64; n]]) -> List<List<u64>> {
  states.map(state => state.map(x => x.bits()))
}

// From a start of 1, this reaches infinity a unit of time later.
pub fn square(_time: F64, state: [F64; 1]) -> [F64; 1] { [state[0] * state[0]] }
