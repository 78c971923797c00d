import ./test/support/answers { bits_of, converged, history_in, largest_gap }
import ./test/support/models { growth, pendulum, spring, usual_star }

// Steady growth, in a model that has no answer after a given time.
fn undefined_after(last_time: F64, time: F64) -> [F64; 1] {
  [if time > last_time { F64.nan() } else { 1.0 }]
}

test "a serial run follows a spring's exact motion" {
  plan = Plan.new(2.0, 22.0, 10, 500, 1)
  states = integrate_serially(plan, [1.0, 0.0], spring)
  expect states.size == 11
  for boundary, state in states {
    elapsed = plan.boundary_time(boundary) - 2.0
    expect (state[0] - elapsed.cos()).abs() < 1e-10 and (state[1] + elapsed.sin()).abs() < 1e-10
  }
}

test "a serial run ends in the same state however it's sliced" {
  slices = each(2, 3, 20, 60)
  driven = integrate_serially(Plan.new(0.1, 7.0, slices, 60 / slices, 1), [1.0], (t, y) => [
    t.sin() - y[0],
  ])
  whole = integrate_serially(Plan.new(0.1, 7.0, 1, 60, 1), [1.0], (t, y) => [t.sin() - y[0]])
  expect driven[slices] == whole[1]
}

test "a serial run names the first boundary that isn't finite" {
  plan = Plan.new(0.0, 8.0, 8, 4, 1)
  expect integrate_serially(plan, [1.0, F64.infinity()], spring) fails NotFinite { boundary: 0 }
  expect integrate_serially(plan, [0.0], (time, _) => undefined_after(4.5, time)) fails NotFinite {
    boundary: 5,
  }
}

type Few = Int where 1 <= it <= 12

test "each round brings one more slice into exact agreement" (
  slices: Few,
  fine: Few,
  coarse: Few,
  push: i8,
) {
  plan = Plan.new(-1.0, 9.0, slices, fine, coarse)
  start = [0.0, F64(push) / 50.0]
  serial = integrate_serially(plan, start, pendulum)
  for rounds in 0..=slices {
    outcome = integrate(plan, start, pendulum, Options { tolerance: 0.0, max_rounds: rounds })
    history = history_in(outcome)
    expect history.rounds == rounds and (outcome is :converged(_)) == (rounds == slices)
    expect bits_of(history.states[..=rounds]) == bits_of(serial[..=rounds])
  }
}

test "a run stops at the first round whose change is below the tolerance" {
  tolerance = each(1e-2, 1e-6, 1e-10)
  plan = Plan.new(0.0, 40.0, 20, 40, 4)
  history = converged(integrate(plan, [1.0, 0.0], pendulum, Options { tolerance }))
  expect history.last_change < tolerance and history.rounds < 10
  expect largest_gap(history.states, integrate_serially(plan, [1.0, 0.0], pendulum)) < tolerance
  expect history.times == List.filled_by(21, k => 2.0 * F64(k))

  just_enough =
    integrate(plan, [1.0, 0.0], pendulum, Options { tolerance, max_rounds: history.rounds })
  expect just_enough == :converged(history)

  one_short =
    integrate(plan, [1.0, 0.0], pendulum, Options { tolerance, max_rounds: history.rounds - 1 })
  expect one_short is :stopped_early(early) and early.last_change >= tolerance
}

test "a change that equals the tolerance isn't below it" {
  plan = Plan.new(0.0, 40.0, 20, 40, 4)
  change = history_in(integrate(plan, [1.0, 0.0], pendulum, Options { max_rounds: 2 })).last_change
  expect history_in(integrate(plan, [1.0, 0.0], pendulum, Options { tolerance: change })).rounds
    == 3
}

test "a tolerance of -0 runs every round, as 0 does" {
  plan = Plan.new(0.0, 4.0, 4, 2, 1)
  history = converged(integrate(plan, [1.0], growth, Options { tolerance: -0.0 }))
  expect history.rounds == 4 and history.states[4][0].to_fixed(5) == "54.52302"
}

test "a forecast alone is never called converged" {
  options = Options { tolerance: F64.infinity(), max_rounds: 0 }
  outcome = integrate(Plan.new(0.0, 1.0, 4, 2, 2), [1.0, 0.0], spring, options)
  expect outcome is :stopped_early(history) and history.states.size == 5
}

test "a model's units don't change when it converges" {
  unit = F64(1).ldexp(each(-80, 80))
  plan = Plan.new(0.0, 40.0, 20, 40, 4)
  usual = history_in(integrate(plan, [1.0, 0.0], spring))
  scaled = history_in(integrate(plan, [unit, 0.0], (_, y) => [y[1] * unit, -y[0] / unit]))
  expect scaled.rounds == usual.rounds and scaled.last_change == usual.last_change
}

test "a star converges in few rounds to the serial history" {
  plan = Plan.new(0.0, 400.0, 64, 400, 32)
  outcome = integrate(plan, Star.nudged(0.05), usual_star)
  serial = integrate_serially(plan, Star.nudged(0.05), usual_star)
  expect outcome is :converged(history) and history.rounds <= 5
  expect largest_gap(history_in(outcome).states, serial) < 1e-9
}

test "a forecast that collapses the star still leads to the serial history" {
  plan = Plan.new(0.0, 400.0, 16, 400, each(1, 5))
  early = integrate(plan, Star.nudged(0.3), usual_star, Options { max_rounds: 2 })
  expect early is :stopped_early(history)
    and history.states.size < 17
    and history.times.size == history.states.size

  outcome = integrate(plan, Star.nudged(0.3), usual_star)
  serial = integrate_serially(plan, Star.nudged(0.3), usual_star)
  expect outcome is :converged(history) and bits_of(history.states) == bits_of(serial)
}

// A star that's braked for a moment, far too hard for the coarse steps to follow.
fn braked_star(time: F64, state: [F64; 3]) -> [F64; 3] {
  Star { friction: if 351.0 < time < 354.0 { 3000.0 } else { 1.0 } }.rates(state)
}

test "a star with one violent moment converges in few rounds" {
  plan = Plan.new(0.0, 400.0, 64, 1000, 32)
  forecast = integrate(plan, Star.nudged(0.05), braked_star, Options { max_rounds: 0 })
  expect history_in(forecast).states.size == 57

  outcome = integrate(plan, Star.nudged(0.05), braked_star, Options { max_rounds: 20 })
  expect outcome is :converged(history) and history.rounds <= 6

  serial = integrate_serially(plan, Star.nudged(0.05), braked_star)
  expect largest_gap(history_in(outcome).states, serial) < 1e-9
}

test "a history that isn't finite fails where the serial run does" {
  plan = Plan.new(0.0, 8.0, 8, 4, 1)
  expect integrate(plan, [F64.nan(), 0.0], spring) fails NotFinite { boundary: 0 }
  expect integrate(plan, [0.0], (time, _) => undefined_after(4.5, time)) fails NotFinite {
    boundary: 5,
  }
}

test "a run that stops one round before a blow-up returns the history up to it" {
  plan = Plan.new(0.0, 8.0, 8, 4, 1)
  :stopped_early(history) = integrate(plan, [0.0], (t, _) => undefined_after(4.5, t), Options {
    max_rounds: 4,
  }) else panic("the run converged")

  expect history.last_change == F64.infinity()
  expect history.states == [[0.0], [1.0], [2.0], [3.0], [4.0]]

  one_more = Options { max_rounds: 5 }
  expect integrate(plan, [0.0], (t, _) => undefined_after(4.5, t), one_more) fails NotFinite {
    boundary: 5,
  }
}

test "a blow-up that only the accurate integrator sees isn't hidden by the forecast" {
  // Only the fine steps land in the gap.
  plan = Plan.new(0.0, 8.0, 8, 4, 1)
  expect integrate(plan, [0.0], (time, _) => [
    if 6.2 < time < 6.3 { F64.nan() } else { 1.0 },
  ]) fails NotFinite { boundary: 7 }
}

test "one slice takes one round, and no time changes nothing" {
  expect integrate(Plan.new(0.0, 1.0, 1, 9, 1), [1.0, 0.0], spring) is :converged(one)
    and one.rounds == 1
  expect integrate(Plan.new(3.0, 3.0, 5, 9, 1), [1.0, 0.0], spring) is :converged(still)
    and still.states.all(state => state == [1.0, 0.0])
}

test "a model with no components converges in one round" {
  history = converged(integrate(Plan.new(0.0, 4.0, 4, 2, 1), [0.0; 0], (_, state) => state))
  expect history.rounds == 1 and history.last_change == 0.0
  expect history.states == List.filled(5, [0.0; 0])
}

test "grouping a long plan's slices doesn't change the outcome" {
  plan = Plan.new(-1.0, 60.0, 261, 4, 1)
  grouped = integrate(plan, [1.0, 0.0], pendulum)
  expect grouped is :converged(history) and history.rounds > 1
  expect grouped == integrate(plan, [1.0, 0.0], pendulum, Options { may_group_slices: false })
}
