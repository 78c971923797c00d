// Scales say what size of move matters in a component, and so when a run stops.

import ../../parareal { Options, Outcome, Plan }
import ../support/answers { bits_of, converged, history_in }
import ../support/models { growth, pendulum }

// Each component's rate is the component itself.
fn grow<n>(start: [F64; n], scales: [F64?], max_rounds: Size? = none) -> Outcome<n> {
  options = Options { tolerance: 1e-4, max_rounds }
  parareal.integrate(Plan.new(0.0, 4.0, 4, 2, 1), start, (_, state) => state, options, scales)
}

// Whether a number rounds to `expected`, at four figures.
fn is_about(number: F64, expected: F64) -> Bool {
  (number - expected).abs() <= 0.0005 * F64(10).pow(expected.log10().floor())
}

test "a scale can make a run stop later, or sooner" {
  usual = converged(grow([1.0], []))
  expect usual.rounds == 2 and is_about(usual.last_change, 6.557e-5)
  expect converged(grow([1.0], [none])) == usual

  strict = converged(grow([1.0], [1.0]))
  expect strict.rounds == 3 and is_about(strict.last_change, 7.931e-6)

  loose = converged(grow([1.0], [10_000.0]))
  expect loose.rounds == 1 and is_about(loose.last_change, 7.162e-5)
  expect loose.states[4][0].to_fixed(8) == "54.51943477"
}

test "a scale counts in a backward plan from totals too" {
  (plan, options) = (Plan.from_totals(4.0, 0.0, 7, 4), Options { tolerance: 1e-4 })
  usual = converged(parareal.integrate(plan, [1.0], growth, options))
  expect usual.rounds == 2 and is_about(usual.last_change, 5.247e-5)
  expect usual.states[4][0].to_fixed(8) == "0.01837422"

  strict = converged(parareal.integrate(plan, [1.0], growth, options, [0.01]))
  expect strict.rounds == 3 and is_about(strict.last_change, 4.777e-5)
  expect strict.states[4][0].to_fixed(8) == "0.01837374"
}

test "a run that its scale keeps from converging has the same states" {
  :stopped_early(history) = grow([1.0], [1.0], max_rounds: 2) else panic("the run converged")
  expect history.rounds == 2 and is_about(history.last_change, 3.575e-3)
  expect bits_of(history.states) == bits_of(converged(grow([1.0], [])).states)
}

test "each component is measured by its own scale, or else by its size" {
  first = converged(grow([1.0, 1000.0], [10_000.0, none]))
  expect first.rounds == 2 and is_about(first.last_change, 6.557e-5)

  second = converged(grow([1.0, 1000.0], [none, 10_000.0]))
  expect second.rounds == 3 and is_about(second.last_change, 7.931e-7)

  both = converged(grow([1.0, 1000.0], [10_000.0, 1e7]))
  expect both.rounds == 1 and is_about(both.last_change, 7.162e-5)
}

type Slices = Int where 1 <= it <= 16
type Digits = Int where -9 <= it <= 9

test "scales only decide when a run stops, and hide no move" (
  slices: Slices,
  push: i8,
  digits: [Digits?; 2],
) {
  (plan, start) = (Plan.new(0.0, 12.0, slices, 20, 2), [0.0, F64(push) / 50.0])
  scales = digits.map(entry => entry.map(exponent => F64(10).powi(exponent)))
  history =
    converged(parareal.integrate(plan, start, pendulum, Options { tolerance: 1e-6 }, scales))

  as_long = Options { tolerance: 0.0, max_rounds: history.rounds }
  unscaled = history_in(parareal.integrate(plan, start, pendulum, as_long))
  expect bits_of(history.states) == bits_of(unscaled.states)
  if history.rounds == slices { return }

  one_short = Options { tolerance: 0.0, max_rounds: history.rounds - 1 }
  earlier = history_in(parareal.integrate(plan, start, pendulum, one_short))
  for k, state in history.states {
    for i, entry in scales {
      if entry is some(scale) {
        expect (state[i] - earlier.states[k][i]).abs() / scale < 1e-6
      }
    }
  }
}

test "the smallest scale runs every round, and so does the largest with no tolerance" {
  strict = converged(grow([1.0], [5e-324]))
  expect strict.rounds == 4 and strict.last_change == F64.infinity()

  // Each move is so small against its scale that the change rounds to zero.
  plan = Plan.new(0.0, 4.0, 4, 2, 1)
  options = Options { tolerance: 0.0 }
  loose =
    converged(parareal.integrate(plan, [1e-30], (_, state) => state, options, [F64.max_value()]))
  expect loose.rounds == 4 and loose.last_change == 0.0
}

test "no scale makes a short estimate's change finite" {
  // Only the coarse steps land in the gap, so the forecast stops short and the first round doesn't.
  plan = Plan.new(0.0, 8.0, 8, 1, 2)
  outcome = parareal.integrate(
    plan,
    [0.0],
    (time, _) => [if 5.2 < time < 5.3 { F64.nan() } else { 1.0 }],
    Options { max_rounds: each(0, 1) },
    [F64.max_value()],
  )

  :stopped_early(history) = outcome else panic("the run converged")
  expect history.states.size == if history.rounds == 0 { 6 } else { 9 }
  expect history.last_change == F64.infinity()
}

// A tremor about (1, 1) grows until its size is 0.1.
fn tremor(_time: F64, state: [F64; 2]) -> [F64; 2] {
  (p, q) = (state[0] - 1.0, state[1] - 1.0)
  gain = 0.05 * (1.0 - 100.0 * (p * p + q * q))
  [q + gain * p, gain * q - p]
}

test "scales catch a small tremor on a large value" {
  (plan, start) = (Plan.new(0.0, 600.0, 60, 200, 5), [1.0000000001, 1.0])
  missed = converged(parareal.integrate(plan, start, tremor))
  expect missed.rounds == 1 and missed.states[60][0].to_fixed(4) == "1.0000"

  caught = converged(parareal.integrate(plan, start, tremor, scales: [0.001, 0.001]))
  expect caught.rounds == 60 and caught.states[60][0].to_fixed(4) == "0.9001"
  expect bits_of(caught.states) == bits_of(parareal.integrate_serially(plan, start, tremor))
}
