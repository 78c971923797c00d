// An invented pulsating star: one shell of gas, held up by its pressure against gravity.
//
//   radius'   = velocity
//   velocity' = heat / radius^3 - 1 / radius^2 - friction * velocity^3
//   heat'     = heat_exchange * (1 - heat * radius^2)
//
// The core supplies 1 unit of light, and the surface gives off heat * radius^2. So a squeezed shell
// traps heat and rebounds harder, and a small tremor grows until friction takes all that it gains.
//
// The units make the resting radius and heat 1, and a small pulsation's period 2 pi.

// A state is [radius, velocity, heat].
pub data Star { heat_exchange: F64 = 0.01, friction: F64 = 1.0 }

// The resting star, with its surface given a push outward.
pub fn Star.nudged(velocity: F64) -> [F64; 3] { [1.0, velocity, 1.0] }

// The light that the star gives off, which is 1 when it's at rest.
pub inline fn Star.luminosity(state: [F64; 3]) -> F64 {
  [radius, _, heat] = state
  heat * radius * radius
}

// How fast each component of a state is changing. The equations mean nothing once a step has
// carried the shell through the center, so the acceleration is then NaN.
pub inline fn Star.rates(self, state: [F64; 3]) -> [F64; 3] {
  [radius, velocity, heat] = state
  inverse_cube = 1.0 / (radius * radius * radius)
  acceleration = (heat - radius) * inverse_cube - @friction * velocity * velocity * velocity
  [
    velocity,
    if radius > 0.0 { acceleration } else { F64.nan() },
    @heat_exchange * (1.0 - Star.luminosity(state)),
  ]
}
