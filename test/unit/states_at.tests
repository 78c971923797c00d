import ../../parareal { Plan, StateNotFinite, TimeOutside, states_at }
import ../support/answers { bits_of, states_after }
import ../support/models { growth, square }

// Growth, in a model that mustn't be asked about any other times than these.
fn growth_within(earliest: F64, latest: F64, time: F64, state: [F64; 1]) -> [F64; 1] {
  if not (earliest <= time <= latest) { panic("asked about time {time}") }
  state
}

fn untouchable(_time: F64, _state: [F64; 1]) -> [F64; 1] { panic("a step was taken") }

// Compares each state with a number, to as many places as that's written with.
fn expect_rounded(states: [[F64; 1]], expected: Str) {
  numbers = expected.words().list()
  expect states.size == numbers.size
  for k, number in numbers {
    expect states[k][0].to_fixed((number.cut('.').1 else "").size) == number
  }
}

fn failure_of(
  plan: Plan,
  states: [[F64; 1]],
  rates: pure fn(F64, [F64; 1]) -> [F64; 1] uses nothing,
  times: [F64],
) -> Text {
  _ = states_at(plan, states, rates, times) catch failure { return "{failure}" }
  "none"
}

test "times in any order, with repeats, each get their state" {
  plan = Plan.new(0.0, 4.0, 4, 2, 1)
  forecast = states_after(plan, [1.0], growth, 0)
  times = [3.75, 0.0, 2.0, 0.5, 1.9999, 2.0, 4.0]
  states = states_at(plan, forecast, growth, times)
  expect_rounded(states, "42.04841 1 7.335069 1.6484375 7.358745 7.335069 53.80324")
  expect bits_of([states[1], states[2], states[6]])
    == bits_of([forecast[0], forecast[2], forecast[4]])
  for k, time in times {
    expect bits_of(states_at(plan, forecast, growth, [time])) == bits_of([states[k]])
  }
}

test "the first time that's outside the history or isn't finite fails, before any step" {
  plan = Plan.new(0.0, 4.0, 4, 2, 1)
  forecast = states_after(plan, [1.0], growth, 0)
  expect failure_of(plan, forecast, untouchable, [1.0, 4.5, F64.nan()])
    == "the time 4.5, at index 1, isn't in the history"

  bad = each(F64.nan(), F64.infinity(), -F64.infinity(), -5e-324)
  expect states_at(plan, forecast, untouchable, [0.7, 3.2, bad, 9.0]) fails TimeOutside {
    index: 2,
    ..,
  }
}

test "no times give no states" {
  plan = Plan.new(0.0, 4.0, 4, 2, 1)
  expect states_at(plan, states_after(plan, [1.0], growth, 0), untouchable, []).is_empty()
}

test "a backward history is read backward" {
  plan = Plan.new(4.0, 0.0, 4, 2, 1)
  states = states_at(plan, states_after(plan, [1.0], growth, 4), growth, [2.6, 0.0])
  expect_rounded(states, "0.2468217 0.01837374")

  serial = parareal.integrate_serially(plan, [1.0], growth)
  expect bits_of(states_at(plan, serial, growth, [2.6, 0.0])) == bits_of(states)
}

test "a short history fails only for a state that's asked for, and a bad time comes first" {
  plan = Plan.new(0.0, 4.0, 4, 8, 1)
  short = states_after(plan, [1.0], square, 0)
  expect short.size == 4

  states = states_at(plan, short, square, [0.5, 2.0])
  expect_rounded([states[0], [states[1][0] / 1e11]], "1.999913 1.672685")
  expect failure_of(plan, short, square, [0.5, 1.9])
    == "the state for the time 1.9, at index 1, isn't finite"
  expect failure_of(plan, short, square, [2.9, 1.9])
    == "the state for the time 2.9, at index 0, isn't finite"
  expect failure_of(plan, short, square, [1.9, 3.5])
    == "the time 3.5, at index 1, isn't in the history"
}

test "a boundary's state is the history's own, and takes no step" {
  plan = Plan.new(0.0, 4.0, 4, 2, 1)
  expect bits_of(states_at(plan, [[-0.0], [7.0]], untouchable, [1.0, 0.0, -0.0]))
    == bits_of([[7.0], [-0.0], [-0.0]])
  expect states_at(plan, [[3.0]], untouchable, [0.0]) == [[3.0]]
  expect failure_of(plan, [[3.0]], untouchable, [0.1])
    == "the time 0.1, at index 0, isn't in the history"
}

test "no step is taken in a slice with no times, or past a slice's last time" {
  plan = Plan.new(0.0, 4.0, 4, 8, 1)
  expect states_at(plan, [[1.0]; 5], (t, y) => growth_within(2.0, 2.6, t, y), [
    2.6, 4.0, 2.1, 1.0,
  ]) succeeds
}

test "a shorter step never rounds past its time" {
  plan = Plan.new(-1.0, 0.1, 1, 1, 1)
  time = F64(0.1).nextafter(0.0)
  expect -1.0 + (time + 1.0) > plan.end_time
  expect states_at(plan, [[1.0]; 2], (t, y) => growth_within(-1.0, time, t, y), [time]) succeeds
}
