// In these tests the cheap integrator doubles a number, and the accurate one triples it.
fn double(_slice: Size, state: [F64; 1]) -> [F64; 1] { [2.0 * state[0]] }

fn tripled_starts(estimate: Estimate<1>) -> List<[F64; 1]> {
  estimate.open_starts().map(state => [3.0 * state[0]])
}

fn numbers(estimate: Estimate<1>) -> List<F64> { estimate.states.map(state => state[0]) }

fn double_below(limit: F64, state: [F64; 1]) -> [F64; 1] {
  [if state[0] < limit { 2.0 * state[0] } else { F64.nan() }]
}

fn with_states(states: List<[F64; 2]>) -> Estimate<2> {
  slices = states.size - 1
  Estimate { slices, rounds: slices, states, forecasts: [] }
}

test "each round adds one more term of the binomial (2 + 1)^k" {
  var estimate = Estimate.forecast(4, [1.0], double)
  expect numbers(estimate) == [1.0, 2.0, 4.0, 8.0, 16.0]

  by_round = [
    [1.0, 3.0, 8.0, 20.0, 48.0],
    [1.0, 3.0, 9.0, 26.0, 72.0],
    [1.0, 3.0, 9.0, 27.0, 80.0],
    [1.0, 3.0, 9.0, 27.0, 81.0],
  ]

  for round, expected in by_round {
    expect estimate.rounds == round and estimate.open_starts().size == 4 - round
    estimate = estimate.corrected(tripled_starts(estimate), double)
    expect numbers(estimate) == expected
  }
}

test "a forecast that blows up stops short, and a later round carries it on" {
  first = Estimate.forecast(4, [1.0], (_, state) => double_below(2.0, state))
  expect numbers(first) == [1.0, 2.0]

  // The accurate integrator finds a gentler path, from which the cheap one does better.
  second = first.corrected([[0.25], [0.5]], (_, state) => double_below(2.0, state))
  expect numbers(second) == [1.0, 0.25]

  third = second.corrected([[0.125]], (_, state) => double_below(2.0, state))
  expect numbers(third) == [1.0, 0.25, 0.125, 0.25, 0.5]
  expect second.change_from(first) == F64.infinity() and third.change_from(second) == F64.infinity()
}

test "only a settled state that isn't finite is a failure" {
  expect Estimate.forecast(2, [F64.nan()], double) fails NotFinite { boundary: 0 }

  estimate = Estimate.forecast(2, [1.0], double)
  expect estimate.corrected([[F64.infinity()], [6.0]], double) fails NotFinite { boundary: 1 }
  expect numbers(estimate.corrected([[3.0], [F64.nan()]], double)) == [1.0, 3.0]
}

test "a huge forecast doesn't round the accurate end away" {
  estimate = Estimate.forecast(2, [1.0], (_, _) => [1e300])
  expect numbers(estimate.corrected([[3.0], [5.0]], (_, _) => [1e300])) == [1.0, 3.0, 5.0]
}

test "a change is measured against its own component's largest size" {
  now = with_states([[-8.0, 0.0], [2.0, 1024.0], [1.0, 0.0]])
  expect now.change_from(now) == 0.0
  expect now.change_from(with_states([[-8.0, 0.0], [4.0, 1024.0], [1.0, 128.0]])) == 0.25
  expect now.change_from(with_states([[-8.0, 0.0], [4.0, 1024.0], [1.0, -512.0]])) == 0.5
}

test "a component that's always zero hasn't changed, unless it wasn't zero before" {
  now = with_states([[1.0, 0.0], [1.0, 0.0]])
  expect now.change_from(now) == 0.0
  expect now.change_from(with_states([[1.0, 0.0], [1.0, 1e-300]])) == F64.infinity()
}
