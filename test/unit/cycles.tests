import ../../parareal { Cycle, Plan, find_cycles }
import ../support/answers { bits_of, numbers_in, states_after }
import ../support/models { spring, square }

fn still(_time: F64, _state: [F64; 1]) -> [F64; 1] { [0.0] }

// Each cycle as (rise, period, lowest, highest, time of highest).
fn rounded(cycles: [Cycle], places: Size) -> List<Text> {
  cycles.map(cycle => {
    numbers_in(cycle).map(x => x.to_fixed(places).without_trailing_zeros()).join(", ")
  })
}

// The cycles of a quantity that has these values at the times 0, 1, 2 and so on.
fn cycles_of(values: [F64], plan: Plan, level: F64) -> List<Cycle> {
  states = states_after(plan, [0.0], still, 0)
  find_cycles(
    plan,
    states,
    still,
    (time, _) => values[time.to_int() else panic("no such time")],
    level,
  )
}

const zigzag: [F64] = [1.0, -1.0, 3.0, 3.0, -2.0, 0.0, 0.0, -1.0, -3.0, 1.0, 5.0, -4.0, 4.0]

test "cycles run from rise to rise, however the plan is sliced" {
  slices = each(1, 3, 4, 12)
  plan = Plan.new(0.0, 12.0, slices, 12 / slices, 1)
  expect rounded(cycles_of(zigzag, plan, 0.0), 15)
    == ["1.25, 3.75, -2, 3, 2", "5, 3.75, -3, 0, 5", "8.75, 2.75, -4, 5, 10"]
  expect cycles_of(zigzag, plan, each(5.0, 6.0, -4.0)).is_empty()
}

test "rises and ties follow a backward run, whose periods aren't negative" {
  expect rounded(cycles_of(zigzag, Plan.new(12.0, 0.0, 4, 3, 1), 0.0), 4)
    == ["10.5556, 4.5556, -3, 5, 10", "6, 2.4, -2, 0, 6", "3.6, 3.1, -1, 3, 3"]
}

test "of 0 and -0, the first is a cycle's highest or lowest value" {
  slices = each(1, 7)
  plan = Plan.new(0.0, 7.0, slices, 7 / slices, 1)

  topped = cycles_of([-1.0, -0.0, 0.0, -1.0, 0.0, -0.0, -1.0, 1.0], plan, 0.0)
  expect bits_of(topped.map(cycle => [cycle.highest, cycle.time_of_highest]))
    == bits_of([[-0.0, 1.0], [0.0, 4.0]])

  bottomed = cycles_of([-1.0, 2.0, 0.0, -0.0, 2.0, -0.0, 0.0, 2.0], plan, 1.0)
  expect bits_of(bottomed.map(cycle => [cycle.lowest])) == bits_of([[0.0], [-0.0]])
}

fn spring_cycles(max_rounds: Size) -> List<Cycle> {
  plan = Plan.new(0.0, 20.0, 10, 4, 1)
  states = states_after(plan, [-1.0, 0.0], spring, max_rounds)
  find_cycles(plan, states, spring, (_, state) => state[0], level: 0.0)
}

test "a spring's cycles are those of its history, settled or not" {
  expect rounded(spring_cycles(10), 6) == [
    "1.573403, 6.282481, -0.975913, 0.989166, 3",
    "7.855884, 6.289841, -0.994769, 0.995511, 9.5",
  ]
  expect rounded(spring_cycles(0), 6)
    == ["1.588232, 6.183603, -0.41936, 0.740888, 3", "7.771836, 6.150078, -0.169771, 0.301618, 9.5"]
}

fn failure_of(
  plan: Plan,
  states: [[F64; 1]],
  quantity: pure fn(F64, [F64; 1]) -> F64 uses nothing,
) -> Text {
  _ = find_cycles(plan, states, square, quantity, level: 2.0) catch failure { return "{failure}" }
  "none"
}

fn failure_at(time: F64) -> Text { "the state or the quantity at the time {time} isn't finite" }

test "the first state that isn't finite fails, and the quantity isn't asked about it" {
  plan = Plan.new(0.0, 4.0, 4, 8, 1)
  short = states_after(plan, [1.0], square, 0)
  expect failure_of(plan, short, (_, state) => state[0]) == failure_at(1.5)
  expect failure_of(plan, short, (_, state) => if state[0].is_finite() {
    0.0
  } else {
    panic("asked")
  }) == failure_at(1.5)
}

test "the first value that isn't finite fails, at any point and in the run's direction" {
  states = [[0.0]; 5]
  bad = each(F64.nan(), F64.infinity(), -F64.infinity())
  from = F64(each(0..=12))
  (forward, backward) = (Plan.new(0.0, 12.0, 4, 3, 1), Plan.new(12.0, 0.0, 4, 3, 1))
  expect failure_of(forward, states, (time, _) => if time >= from { bad } else { 0.0 })
    == failure_at(from)
  expect failure_of(backward, states, (time, _) => if time <= from { bad } else { 0.0 })
    == failure_at(from)
}

test "a history of one state has no cycles, but its point has to be finite" {
  plan = Plan.new(3.0, 4.0, 4, 8, 1)
  expect find_cycles(plan, [[1.0]], square, (_, state) => state[0], level: 1.0).is_empty()
  expect failure_of(plan, [[1.0]], (_, _) => F64.nan()) == failure_at(3.0)
}

test "the step that would end a slice isn't in the trace" {
  plan = Plan.new(0.0, 1.0, 1, 1, 1)
  expect failure_of(plan, [[1e200], [1.0]], (_, state) => state[0]) == "none"
}

test "a rise between the largest or the smallest values is timed like any other" {
  size = each(F64.max_value(), 5e-324)
  expect cycles_of([-size, size, -size, size], Plan.new(0.0, 3.0, 1, 3, 1), 0.0)
    == [Cycle { rise_time: 0.5, period: 2.0, lowest: -size, highest: size, time_of_highest: 1.0 }]
}
