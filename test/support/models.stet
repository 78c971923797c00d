// The models that several tests or programs run.

import ../../parareal { Star }

pub fn usual_star(_time: F64, state: [F64; 3]) -> [F64; 3] { Star {}.rates(state) }

// The star's light, as a quantity whose cycles can be found.
pub fn light(_time: F64, state: [F64; 3]) -> F64 { Star.luminosity(state) }

pub fn growth(_time: F64, state: [F64; 1]) -> [F64; 1] { state }

pub fn decay<n>(state: [F64; n]) -> [F64; n] {
  var rates = state
  for edit rate in rates { rate = -rate }
  rates
}

// From a start of 1, this reaches infinity a unit of time later.
pub fn square(_time: F64, state: [F64; 1]) -> [F64; 1] { [state[0] * state[0]] }

pub fn spring(_time: F64, state: [F64; 2]) -> [F64; 2] { [state[1], -state[0]] }

// A forced, damped pendulum. Its rates depend on the time, so a slice run out of place shows.
pub fn pendulum(time: F64, state: [F64; 2]) -> [F64; 2] {
  [state[1], 0.5 * time.cos() - state[0].sin() - 0.1 * state[1]]
}

// Every component depends on the time and on its neighbor, so a step taken out of place shows. The
// cubic term makes long steps blow up.
pub fn ring<n>(time: F64, state: [F64; n]) -> [F64; n] {
  var rates = [0.0; n]
  for i in 0..n {
    rates[i] = 0.1 * (time + F64(i)) - state[i] * state[i] * state[i] - state[(i + 1) % n]
  }

  rates
}
