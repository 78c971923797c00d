// Integrates one long history on all cores, by the parareal method.

pub module

must only panic explicitly

import ./engine/cycles
import ./engine/estimate as estimates { Estimate }
import ./engine/finite { is_finite }
import ./engine/method
import ./engine/plan as plans
import ./engine/rounds
import ./engine/runge_kutta
import ./engine/samples
import ./engine/trace as traces { Trace }
import ./engine/trace_method
import ./models/star

pub type Count = plans.Count
pub type Cycle = cycles.Cycle
pub type NotFinite = estimates.NotFinite
pub type Plan = plans.Plan
pub type PlanError = plans.PlanError
pub type PointNotFinite = cycles.PointNotFinite
pub type Star = star.Star
pub type StateNotFinite = samples.StateNotFinite
pub type TimeOutside = samples.TimeOutside

pub data Options {
  // A run has converged once a round's change is below this. With 0.0, every round is run.
  tolerance: F64 where it >= 0.0 = 1e-9,
  // With none, the only limit is the plan's number of slices.
  max_rounds: Size? = none,
  // Lets each core run 8 or 16 slices side by side, if the model has up to 24 components. This
  // never changes the answer. Turn it off for a model that can't use vector instructions, such as
  // one that calls `pow`, if there are fewer than 32 slices for each core.
  may_group_slices: Bool = true,
}

// The states at a plan's boundaries, from its start to its end.
pub data History<n> {
  times: List<F64>,
  states: List<[F64; n]>,
  // `states[..=rounds]` are the serial run's, bit for bit.
  rounds: Size,
  // The most that the last round moved a component at any boundary, as a fraction of that
  // component's scale, or else of its largest size in the history. It's infinite if there was
  // nothing to compare.
  last_change: F64,
}

// A run that stopped early has only its best guess. If either integrator blew up, that history may
// end at the last boundary that was finite.
pub type Outcome<n> = converged(History<n>) | stopped_early(History<n>)

// Finds the state at each of the plan's boundaries, using every core. `rates(time, state)` is the
// model: it says how fast each component of the state is changing. It's also asked about states
// that are only guesses, so it should return NaN, and not panic, for one that it can't handle.
//
// `scales` is empty, or has an entry for each component: none, or a finite scale above zero, in
// that component's own units. A component's moves are measured against its scale, if it has one, in
// place of its largest size in the history. That only decides when the run stops.
pub fn integrate<n>(
  plan: Plan,
  start: [F64; n],
  rates: pure fn(F64, [F64; n]) -> [F64; n] uses nothing,
  options: Options = Options {},
  scales: [F64?] = [],
) -> Outcome<n> fails NotFinite {
  require scales.is_empty() or scales.size == n
  require scales.all(scale => is_allowed(scale))

  spec problem = method.problem_of(plan, start)

  // After k rounds, the first k slices end where the serial run's do.
  claim if succeeds and result is :converged(history) | :stopped_early(history) {
    every k in 0..=history.rounds { identical(history.states[k], problem.serial_state(k, rates)) }
  }

  // The states and the change are the method's, after the number of rounds that's reported. No
  // earlier round's change was below the tolerance.
  claim if succeeds and result is :converged(history) | :stopped_early(history) {
    problem.is_estimate(history.states, history.rounds, rates)
      and identical(history.last_change, problem.change(history.rounds, scales, rates))
      and problem.is_unconverged_before(history.rounds, options.tolerance, scales, rates)
  }

  // Each state's time is its boundary's.
  claim if succeeds and result is :converged(history) | :stopped_early(history) {
    every k in 0..history.times.size { identical(history.times[k], plan.boundary_time(k)) }
  }

  // It fails only where the serial run does, and only if its rounds get that far.
  claim if fails NotFinite { boundary } {
    problem.first_blows_up_at(boundary, rates)
      and boundary <= (options.max_rounds else plan.slices)
      and problem.is_unconverged_before(boundary, options.tolerance, scales, rates)
  }

  // A run is called converged only if its change is below the tolerance or it ran every round, and
  // it then has every boundary.
  claim if succeeds and result is :converged(history) {
    (history.last_change < options.tolerance or history.rounds == plan.slices)
      and history.states.size == plan.slices + 1
  }

  // A run stops early only at the caller's limit on rounds, and only if it hasn't converged.
  claim if succeeds and result is :stopped_early(history) {
    history.rounds == options.max_rounds
      and history.rounds < plan.slices
      and not (history.last_change < options.tolerance)
  }

  // It never runs more rounds than were allowed. The history begins with the start, reaches at
  // least the last settled boundary, has a time for each state, and holds no NaN or infinity.
  claim if succeeds and result is :converged(history) | :stopped_early(history) {
    history.rounds <= min(plan.slices, options.max_rounds else plan.slices)
      and history.times.size == history.states.size
      and history.states.size > history.rounds
      and identical(history.states[0], start)
      and every state in history.states { state.all(x => x.is_finite()) }
  }

  round_limit = min(plan.slices, options.max_rounds else plan.slices)
  (estimate, change) =
    rounds.run(plan, start, rates, options.tolerance, scales, round_limit, options.may_group_slices)
  has_converged = change < options.tolerance or estimate.rounds == plan.slices
  history = history_of(plan, estimate, change)
  if has_converged { :converged(history) } else { :stopped_early(history) }
}

fn is_allowed(scale: F64?) -> Bool {
  size = scale else return true
  size.is_finite() and size > 0.0
}

fn history_of<n>(plan: Plan, take estimate: Estimate<n>, last_change: F64) -> History<n> {
  require estimate.slices == plan.slices

  round_count = estimate.rounds
  states = estimate.into_states()
  times = List.filled_by(states.size, boundary => plan.boundary_time(boundary))
  History { times, states, rounds: round_count, last_change }
}

// Runs the accurate integrator alone, on one core, and returns the state at each boundary.
pub fn integrate_serially<n>(
  plan: Plan,
  start: [F64; n],
  rates: pure fn(F64, [F64; n]) -> [F64; n] uses nothing,
) -> List<[F64; n]> fails NotFinite {
  spec problem = method.problem_of(plan, start)
  claim if succeeds {
    result.size == plan.slices + 1 and every k, state in result {
      identical(state, problem.serial_state(k, rates)) and method.is_finite(state)
    }
  }

  claim if fails NotFinite { boundary } { problem.first_blows_up_at(boundary, rates) }

  if not is_finite(start) { fail NotFinite { boundary: 0 } }

  fine = plans.fine_grid(plan)
  var states: List<[F64; n]> = [start]
  for slice in 0..plan.slices {
    invariant states.size == slice + 1
    invariant every k, state in states {
      identical(state, problem.serial_state(k, rates)) and method.is_finite(state)
    }

    end = runge_kutta.cross_slice(fine, slice, states[slice], rates)
    if not is_finite(end) { fail NotFinite { boundary: slice + 1 } }
    states.push(end)
  }

  states
}

// Returns the state at each of `times`, in their order, using every core. `states` are a history's
// or the serial run's, and `plan` and `rates` are those that it was run with.
//
// This reads the history's trace, which has a point at the start and after each fine step. At a
// boundary that's the history's own state, and inside a slice it's where accurate steps lead from
// the slice's start. A time takes the last point that isn't past it, and then one shorter step if
// it isn't that point's time.
pub fn states_at<n>(
  plan: Plan,
  states: [[F64; n]],
  rates: pure fn(F64, [F64; n]) -> [F64; n] uses nothing,
  times: [F64],
) -> List<[F64; n]> fails TimeOutside | StateNotFinite {
  require 1 <= states.size <= plan.slices + 1

  spec trace = Trace.new(plan, states)

  // Each state is the one for its own time, whatever the other times are.
  claim if succeeds {
    result.size == times.size and every i, time in times {
      trace_method.is_in_history(trace, time)
        and identical(result[i], trace_method.state_for(trace, time, rates))
        and method.is_finite(result[i])
    }
  }

  claim if fails TimeOutside { index, time } {
    identical(times.get(index), time)
      and not trace_method.is_in_history(trace, time)
      and every i in 0..index { trace_method.is_in_history(trace, times[i]) }
  }

  claim if fails StateNotFinite { index, time } {
    identical(times.get(index), time)
      and not method.is_finite(trace_method.state_for(trace, time, rates))
      and every i in 0..index {
        method.is_finite(trace_method.state_for(trace, times[i], rates))
      }
      and every other in times { trace_method.is_in_history(trace, other) }
  }

  samples.states_at(Trace.new(plan, states), rates, times)
}

// Returns the cycles of `quantity(time, state)` along the trace that `states_at` reads, in order,
// using every core. A rise is where one point's value is below `level` and the next one's isn't,
// and its time is where the straight line between them meets the level. A cycle runs from one rise
// to the next.
pub fn find_cycles<n>(
  plan: Plan,
  states: [[F64; n]],
  rates: pure fn(F64, [F64; n]) -> [F64; n] uses nothing,
  quantity: pure fn(F64, [F64; n]) -> F64 uses nothing,
  level: F64,
) -> List<Cycle> fails PointNotFinite {
  require 1 <= states.size <= plan.slices + 1
  require level.is_finite()

  spec trace = Trace.new(plan, states)
  claim if succeeds {
    curve = trace_method.curve_of(trace, rates, quantity, level)
    curve.is_finite_in(0, curve.points.size) and curve.has_cycles(result)
  }

  claim if fails PointNotFinite { time } {
    trace_method.curve_of(trace, rates, quantity, level).first_blows_up_at(time, 0)
  }

  cycles.find(Trace.new(plan, states), rates, quantity, level)
}
