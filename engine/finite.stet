// The check that keeps a NaN or an infinity out of a run's states, and out of a reading's.

import ./method

pub fn is_finite<n>(state: [F64; n]) -> Bool {
  claim result == method.is_finite(state)

  state.all(x => x.is_finite())
}
