// Parareal at its plainest: one slice at a time, and one round after another. However the package
// arranges that work, it has to give these answers, bit for bit.

import ../../engine/plan as plans { Grid }
import ../../parareal { History, NotFinite, Options, Outcome, Plan }

pub fn integrate<n>(
  plan: Plan,
  start: [F64; n],
  rates: pure fn(F64, [F64; n]) -> [F64; n] uses nothing,
  options: Options,
  scales: [F64?],
) -> Outcome<n> fails NotFinite {
  if not is_finite(start) { fail NotFinite { boundary: 0 } }

  var states: List<[F64; n]> = [start], rounds: Size = 0, last_change = F64.infinity()
  for slice in 0..plan.slices {
    forecast = cross_slice(plans.coarse_grid(plan), slice, states[slice], rates)
    if not is_finite(forecast) { break }
    states.push(forecast)
  }

  loop {
    times = List.filled_by(states.size, boundary => plan.boundary_time(boundary))
    history = History { times, states, rounds, last_change }
    if rounds == plan.slices or last_change < options.tolerance { return :converged(history) }
    if rounds == options.max_rounds { return :stopped_early(history) }

    next = after_round(plan, rounds, states, rates)
    is_whole = min(states.size, next.size) == plan.slices + 1
    last_change = if is_whole { change(states, next, scales) } else { F64.infinity() }
    states = next
    rounds += 1
  }
}

fn after_round<n>(
  plan: Plan,
  rounds: Size,
  earlier: [[F64; n]],
  rates: pure fn(F64, [F64; n]) -> [F64; n] uses nothing,
) -> List<[F64; n]> fails NotFinite {
  (coarse, fine) = (plans.coarse_grid(plan), plans.fine_grid(plan))
  settled = cross_slice(fine, rounds, earlier[rounds], rates)
  if not is_finite(settled) { fail NotFinite { boundary: rounds + 1 } }

  var states = copy earlier[..=rounds]
  states.push(settled)
  for slice in rounds + 1..plan.slices {
    var guess = cross_slice(coarse, slice, states[slice], rates)
    if slice < earlier.size {
      accurate = cross_slice(fine, slice, earlier[slice], rates)
      old_forecast = cross_slice(coarse, slice, earlier[slice], rates)
      if is_finite(guess) or is_finite(old_forecast) {
        for i in 0..n { guess[i] = accurate[i] + (guess[i] - old_forecast[i]) }
      } else {
        guess = accurate
      }
    }

    if not is_finite(guess) { break }
    states.push(guess)
  }

  states
}

fn change<n>(earlier: [[F64; n]], states: [[F64; n]], scales: [F64?]) -> F64 {
  var largest = 0.0
  for i in 0..n {
    var size = 0.0, moved = 0.0
    for k, state in states {
      size = max(size, state[i].abs())
      moved = max(moved, (state[i] - earlier[k][i]).abs())
    }

    if not scales.is_empty() and scales[i] is some(scale) {
      largest = max(largest, moved / scale)
    } else if moved > 0.0 {
      largest = max(largest, moved / size)
    }
  }

  largest
}

fn cross_slice<n>(
  grid: Grid,
  slice: Size,
  start: [F64; n],
  rates: pure fn(F64, [F64; n]) -> [F64; n] uses nothing,
) -> [F64; n] {
  h = grid.step_size
  var y = start
  for step in 0..grid.steps_per_slice {
    steps = F64(slice * grid.steps_per_slice + step)
    k1 = rates(grid.time_after(steps), y)
    k2 = rates(grid.time_after(steps + 0.5), moved_by(y, k1, h / 2.0))
    k3 = rates(grid.time_after(steps + 0.5), moved_by(y, k2, h / 2.0))
    k4 = rates(grid.time_after(steps + 1.0), moved_by(y, k3, h))
    for i in 0..n {
      y[i] = ((k2[i] + k3[i]).mul_add(2.0, k1[i]) + k4[i]).mul_add(h / 6.0, y[i])
    }
  }

  y
}

pub fn moved_by<n>(state: [F64; n], rates: [F64; n], duration: F64) -> [F64; n] {
  var moved = state
  for i in 0..n { moved[i] = rates[i].mul_add(duration, state[i]) }
  moved
}

fn is_finite<n>(state: [F64; n]) -> Bool { state.all(x => x.is_finite()) }
