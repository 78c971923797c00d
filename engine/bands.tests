// The cubic term makes long steps blow up, and the time shows a step that's taken out of place.
fn driven(time: F64, state: [F64; 2]) -> [F64; 2] {
  [state[1], 0.1 * time - state[0] * state[0] * state[0]]
}

// The states after the forecast and after each of the first rounds, until one isn't finite.
fn estimates(plan: Plan, push: F64, schedule: Schedule) -> List<List<[F64; 2]>> {
  var estimate = Estimate.new(plan.slices, [0.0, push])
  var bands = Bands.new(plan, [0.0, push], schedule), seen = List<List<[F64; 2]>>()
  last_round = min(plan.slices, 6)
  for round in 0..=last_round {
    if round > 0 {
      estimate.settle(bands.rerun(driven)) catch _ { break }
    }

    bands.sweep(edit estimate, is_last: round == last_round, driven)
    seen.push(estimate.states)
  }

  seen
}

type Slices = Int where 1 <= it <= 100
type Few = Int where 0 <= it <= 20

test "no schedule changes any round's estimate" (
  slices: Slices,
  lead: Few,
  other_steps: Few,
  span: u8,
  push: i8,
  may_group: Bool,
) {
  plan = Plan.new(0.5, 0.5 + F64(span) / 4.0, slices, max(1, 3 * lead + other_steps), 1)
  in_turn = estimates(plan, F64(push) / 32.0, Schedule { lead: 0, may_group: false })
  expect estimates(plan, F64(push) / 32.0, Schedule { lead, may_group }) == in_turn
}

test "the bands share out the open slices, and each one's end moves by at most a slice a round" {
  slices = each(1..=13)
  var earlier_ends = [0; band_count]
  for rounds in 0..=slices {
    var band = Band<1> {}, reached = rounds
    for place in 0..band_count {
      band.reset(place, rounds, slices)
      expect band.first_slice == reached
      expect rounds == 0 or 0 <= band.end_slice - earlier_ends[place] <= 1
      if place == 0 and rounds < slices { expect band.end_slice > rounds }
      (reached, earlier_ends[place]) = (band.end_slice, band.end_slice)
    }

    expect reached == slices
  }
}

test "a short sweep has no lead, and no band's leads are more than a slice" {
  expect schedule_for<3>(Plan.new(0.0, 1.0, 100, 9000, 10), true).lead == 0
  expect schedule_for<3>(Plan.new(0.0, 1.0, 100, 9000, 200), true).lead == 1800
  expect schedule_for<3>(Plan.new(0.0, 1.0, 100, 9000, 200), false).lead == 200
  expect schedule_for<3>(Plan.new(0.0, 1.0, 100, 11, 200), true).lead == 3
}
