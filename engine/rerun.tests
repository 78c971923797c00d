import ../test/support/answers { bits_of }

const grid = Grid {
  start_time: 0.3,
  end_time: 14.3,
  step_size: 0.01,
  slices: 40,
  steps_per_slice: 35,
}

// Every component depends on the time and on its neighbor, so a mix-up of lanes shows.
fn product_ring<n>(time: F64, state: [F64; n]) -> [F64; n] {
  var rates = [0.0; n]
  for i in 0..n {
    rates[i] = (time + F64(i)).sin() - state[i] * state[(i + 1) % n]
  }

  rates
}

fn whole_slices(first_slice: Size) -> Stretch {
  Stretch { grid, first_slice, steps_done: 0, steps: grid.steps_per_slice }
}

// Crosses the slices in two stretches, of which the first has `pause` steps.
fn expect_plain_ends<n>(first_slice: Size, count: Size, may_group: Bool, pause: Size) {
  starts = List.filled_by(count, k => product_ring(F64(k), [0.5; n]))
  before = Stretch { ..whole_slices(first_slice), steps: pause }
  after = Stretch { ..before, steps_done: pause, steps: grid.steps_per_slice - pause }
  var ends = copy starts
  for stretch in [before, after] {
    advance_slices(stretch, edit ends, may_group, (t, y) => product_ring(t, y))
  }

  for k, end in ends {
    plain = runge_kutta.cross_slice(grid, first_slice + k, starts[k], (t, y) => product_ring(t, y))
    expect bits_of([end]) == bits_of([plain])
  }
}

test "grouped or not, each slice ends exactly where it would alone" {
  first_slice = each(0, 5)
  count = each(0..=35)
  may_group = each(false, true)
  expect_plain_ends<1>(first_slice, count, may_group, 0)
  expect_plain_ends<3>(first_slice, count, may_group, 0)
  expect_plain_ends<8>(first_slice, count, may_group, 0)
  expect_plain_ends<9>(first_slice, count, may_group, 0)
  expect_plain_ends<33>(first_slice, count, may_group, 0)
}

test "pausing after any step doesn't change where a slice ends" {
  expect_plain_ends<2>(5, each(3, 11, 16, 25), true, each(0..=35))
}

test "a slice that blows up doesn't spoil the others in its group" {
  var states = List.filled(each(8, 21), [0.5])
  states[3] = [F64.nan()]
  advance_slices(whole_slices(0), edit states, true, (t, y) => product_ring(t, y))
  for k, end in states { expect end[0].is_nan() == (k == 3) }
}

test "no lane runs past the last slice" {
  var states = List.filled(each(9, 17), [0.0])
  last_time = grid.time_after(F64(grid.steps_before(states.size)))
  advance_slices(whole_slices(0), edit states, true, (time, _) => {
    if time > last_time { panic("past the end") }
    [1.0]
  })

  expect states.all(state => state == states[0] and state[0] > 0.0)
}
