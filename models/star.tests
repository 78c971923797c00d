import math { tau }
import ../parareal { Plan, integrate_serially }

fn history(star: Star, push: F64, duration: F64, slices: Int, steps: Int) -> List<[F64; 3]> {
  plan = Plan.new(0.0, duration, slices, steps, 1)
  integrate_serially(plan, Star.nudged(push), (_, state) => star.rates(state))
}

// The top speed of the surface in the last of so many cycles.
fn amplitude_after(star: Star, push: F64, cycles: Int) -> F64 {
  states = history(star, push, tau * F64(cycles), 64 * cycles, 1)
  var top = 0.0
  for state in states.last_items(80) { top = max(top, state[1].abs()) }
  top
}

test "the rates are the equations'" {
  star = Star { heat_exchange: 0.5, friction: 3.0 }
  expect star.rates([2.0, -0.5, 4.0]) == [-0.5, 0.5 - 0.25 + 0.375, 0.5 * (1.0 - 16.0)]
  expect Star.luminosity([2.0, -0.5, 4.0]) == 16.0
}

test "a resting star stays at rest" {
  expect history(Star {}, 0.0, 100.0, 4, 100).all(state => state == [1.0, 0.0, 1.0])
}

test "a shell at or past the center has no acceleration" {
  expect Star {}.rates([each(0.0, -0.5), 0.0, 1.0])[1].is_nan()
}

// With no heat exchange or friction, the radius obeys the same equation as a planet's distance.
test "an insulated star repeats with Kepler's period" {
  push = 0.3
  period = tau * (1.0 - push * push).pow(-1.5)
  for state in history(Star { heat_exchange: 0.0, friction: 0.0 }, push, 3.0 * period, 3, 2000) {
    expect (state[0] - 1.0).abs() < 1e-10 and (state[1] - push).abs() < 1e-10
  }
}

test "a tremor grows, and a hard push dies down, to the same pulsation" {
  // Averaged over a cycle, driving balances friction at this speed.
  star = Star {}
  predicted = (8.0 * star.heat_exchange / (3.0 * star.friction)).sqrt()
  expect (amplitude_after(star, each(0.01, 0.5), 150) / predicted - 1.0).abs() < 0.03
}
