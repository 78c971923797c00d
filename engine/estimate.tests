// In these tests the cheap integrator doubles a number, and the accurate one triples it.
fn double(_slice: Size, state: [F64; 1]) -> [F64; 1] { [2.0 * state[0]] }

fn tripled_starts(estimate: Estimate<1>) -> List<[F64; 1]> {
  estimate.starts(estimate.rounds, estimate.slices).map(state => [3.0 * state[0]])
}

fn numbers(estimate: Estimate<1>) -> List<F64> { estimate.states.map(state => state[0]) }

fn double_below(limit: F64, state: [F64; 1]) -> [F64; 1] {
  [if state[0] < limit { 2.0 * state[0] } else { F64.nan() }]
}

// Sweeps on to the boundary `end`, correcting as many slices as there are `accurate_ends`.
fn Estimate.sweep<n>(
  edit self,
  end: Size,
  accurate_ends: [[F64; n]],
  cheap: pure fn(Size, [F64; n]) -> [F64; n] uses nothing,
) {
  first = @next_slice
  for slice in first..end {
    if slice >= @states.size { break }
    @sweep_slice(cheap(slice, @states[slice]), accurate_ends.get(slice - first))
  }
}

fn forecast<n>(
  slices: Size,
  start: [F64; n],
  cheap: pure fn(Size, [F64; n]) -> [F64; n] uses nothing,
) -> Estimate<n> {
  var estimate = Estimate.new(slices, start)
  estimate.sweep(slices, [], cheap)
  estimate
}

fn Estimate.corrected<n>(
  self,
  accurate_ends: [[F64; n]],
  cheap: pure fn(Size, [F64; n]) -> [F64; n] uses nothing,
) -> Estimate<n> {
  var next = copy self
  next.settle(accurate_ends[0])
  next.sweep(@slices, accurate_ends[1..], cheap)
  next
}

// The change in a round that takes the states from `earlier` to `now`, which share their start.
fn change_between(earlier: [[F64; 2]], now: [[F64; 2]]) -> F64 {
  first = forecast(earlier.size - 1, earlier[0], (slice, _) => earlier[slice + 1])
  first.corrected(now[1..], (slice, _) => earlier[slice + 1]).change([])
}

test "each round adds one more term of the binomial (2 + 1)^k" {
  var estimate = forecast(4, [1.0], double)
  expect numbers(estimate) == [1.0, 2.0, 4.0, 8.0, 16.0]

  by_round = [
    [1.0, 3.0, 8.0, 20.0, 48.0],
    [1.0, 3.0, 9.0, 26.0, 72.0],
    [1.0, 3.0, 9.0, 27.0, 80.0],
    [1.0, 3.0, 9.0, 27.0, 81.0],
  ]

  for round, expected in by_round {
    expect estimate.rounds == round and tripled_starts(estimate).size == 4 - round
    estimate = estimate.corrected(tripled_starts(estimate), double)
    expect numbers(estimate) == expected
  }
}

test "a sweep can pause at any boundary" {
  var estimate = forecast(4, [1.0], double)
  ends = tripled_starts(estimate)
  pause = each(1..=4)
  estimate.settle(ends[0])
  estimate.sweep(pause, ends[1..pause], double)
  estimate.sweep(4, ends[pause..], double)
  expect numbers(estimate) == [1.0, 3.0, 8.0, 20.0, 48.0] and estimate.change([]) == 32.0 / 48.0
}

test "a forecast that blows up stops short, and a later round carries it on" {
  first = forecast(4, [1.0], (_, state) => double_below(2.0, state))
  expect numbers(first) == [1.0, 2.0]

  // The accurate integrator finds a gentler path, from which the cheap one does better.
  second = first.corrected([[0.25], [0.5]], (_, state) => double_below(2.0, state))
  expect numbers(second) == [1.0, 0.25]

  third = second.corrected([[0.125]], (_, state) => double_below(2.0, state))
  expect numbers(third) == [1.0, 0.25, 0.125, 0.25, 0.5]
  expect second.change([]) == F64.infinity() and third.change([]) == F64.infinity()
}

test "only a settled state that isn't finite is a failure" {
  expect forecast(2, [F64.nan()], double) fails NotFinite { boundary: 0 }

  estimate = forecast(2, [1.0], double)
  expect estimate.corrected([[F64.infinity()], [6.0]], double) fails NotFinite { boundary: 1 }
  expect numbers(estimate.corrected([[3.0], [F64.nan()]], double)) == [1.0, 3.0]
}

test "a huge forecast doesn't round the accurate end away" {
  estimate = forecast(2, [1.0], (_, _) => [1e300])
  expect numbers(estimate.corrected([[3.0], [5.0]], (_, _) => [1e300])) == [1.0, 3.0, 5.0]
}

test "a change is measured against its own component's largest size" {
  now = [[-8.0, 0.0], [2.0, 1024.0], [1.0, 0.0]]
  expect change_between(now, now) == 0.0
  expect change_between([[-8.0, 0.0], [4.0, 1024.0], [1.0, 128.0]], now) == 0.25
  expect change_between([[-8.0, 0.0], [4.0, 1024.0], [1.0, -512.0]], now) == 0.5
}

test "a component that's always zero hasn't changed, unless it wasn't zero before" {
  now = [[1.0, 0.0], [1.0, 0.0]]
  expect change_between(now, now) == 0.0
  expect change_between([[1.0, 0.0], [1.0, 1e-300]], now) == F64.infinity()
}
