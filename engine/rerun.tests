const grid = Grid { start_time: 0.3, step_size: 0.1, steps_per_slice: 3 }

// Every component depends on the time and on its neighbor, so a mix-up of lanes shows.
fn ring<n>(time: F64, state: [F64; n]) -> [F64; n] {
  var rates = [0.0; n]
  for i in 0..n {
    rates[i] = (time + F64(i)).sin() - state[i] * state[(i + 1) % n]
  }

  rates
}

fn expect_plain_ends<n>(first_slice: Size, count: Size, may_group: Bool) {
  starts = List.filled_by(count, k => ring(F64(k), [0.5; n]))
  ends = cross_slices(grid, first_slice, starts, may_group, (time, state) => ring(time, state))
  expect ends.size == count
  for k, end in ends {
    plain =
      runge_kutta.cross_slice(grid, first_slice + k, starts[k], (time, state) => ring(time, state))
    expect end.map(x => x.bits()) == plain.map(x => x.bits())
  }
}

test "grouped or not, each slice ends exactly where it would alone" {
  first_slice = each(0, 5)
  count = each(0..=25)
  may_group = each(false, true)
  expect_plain_ends<1>(first_slice, count, may_group)
  expect_plain_ends<3>(first_slice, count, may_group)
  expect_plain_ends<8>(first_slice, count, may_group)
  expect_plain_ends<9>(first_slice, count, may_group)
  expect_plain_ends<33>(first_slice, count, may_group)
}

test "a slice that blows up doesn't spoil the others in its group" {
  var starts = List.filled(8, [0.5])
  starts[3] = [F64.nan()]
  ends = cross_slices(grid, 0, starts, true, (time, state) => ring(time, state))
  for k, end in ends { expect end[0].is_nan() == (k == 3) }
}

test "spare lanes don't run past the last slice" {
  last_time = grid.time_after(grid.steps_before(9))
  ends = cross_slices(grid, 0, List.filled(9, [0.0]), true, (time, _) => {
    if time > last_time { panic("past the end") }
    [1.0]
  })

  expect ends.size == 9
}
