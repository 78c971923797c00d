// Scales say what size of move matters in a component, and so when a run stops.

import ../parareal { History, Options, Outcome, Plan }

// Each component's rate is the component itself.
fn grow<n>(start: [F64; n], scales: [F64?], max_rounds: Size? = none) -> Outcome<n> {
  options = Options { tolerance: 1e-4, max_rounds }
  parareal.integrate(Plan.new(0.0, 4.0, 4, 2, 1), start, (_, state) => state, options, scales)
}

fn converged<n>(outcome: Outcome<n>) -> History<n> {
  :converged(history) = outcome else panic("the run stopped early")
  history
}

// Whether a number rounds to `expected`, at four figures.
fn is_about(number: F64, expected: F64) -> Bool {
  (number - expected).abs() <= 0.0005 * F64(10).pow(expected.log10().floor())
}

fn bits<n>(states: [[F64; n]]) -> List<List<u64>> { states.map(state => state.map(x => x.bits())) }

test "a scale can make a run stop later, or sooner" {
  usual = converged(grow([1.0], []))
  expect usual.rounds == 2 and is_about(usual.last_change, 6.557e-5)
  expect converged(grow([1.0], [none])) == usual

  strict = converged(grow([1.0], [1.0]))
  expect strict.rounds == 3 and is_about(strict.last_change, 7.931e-6)

  loose = converged(grow([1.0], [10_000.0]))
  expect loose.rounds == 1 and is_about(loose.last_change, 7.162e-5)
  expect loose.states[4][0].to_fixed(8) == "54.51943477"
}

test "a run that its scale keeps from converging has the same states" {
  :stopped_early(history) = grow([1.0], [1.0], max_rounds: 2) else panic("the run converged")
  expect history.rounds == 2 and is_about(history.last_change, 3.575e-3)
  expect bits(history.states) == bits(converged(grow([1.0], [])).states)
}

test "each component is measured by its own scale, or else by its size" {
  first = converged(grow([1.0, 1000.0], [10_000.0, none]))
  expect first.rounds == 2 and is_about(first.last_change, 6.557e-5)

  second = converged(grow([1.0, 1000.0], [none, 10_000.0]))
  expect second.rounds == 3 and is_about(second.last_change, 7.931e-7)

  both = converged(grow([1.0, 1000.0], [10_000.0, 1e7]))
  expect both.rounds == 1 and is_about(both.last_change, 7.162e-5)
}

// A tremor about (1, 1) grows until its size is 0.1.
fn tremor(_time: F64, state: [F64; 2]) -> [F64; 2] {
  (p, q) = (state[0] - 1.0, state[1] - 1.0)
  growth = 0.05 * (1.0 - 100.0 * (p * p + q * q))
  [q + growth * p, growth * q - p]
}

test "scales catch a small tremor on a large value" {
  (plan, start) = (Plan.new(0.0, 600.0, 60, 200, 5), [1.0000000001, 1.0])
  missed = converged(parareal.integrate(plan, start, tremor))
  expect missed.rounds == 1 and missed.states[60][0].to_fixed(4) == "1.0000"

  caught = converged(parareal.integrate(plan, start, tremor, scales: [0.001, 0.001]))
  expect caught.rounds == 60 and caught.states[60][0].to_fixed(4) == "0.9001"
  expect bits(caught.states) == bits(parareal.integrate_serially(plan, start, tremor))
}
