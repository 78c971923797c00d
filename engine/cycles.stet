// Finds the cycles of a quantity along a trace. Each slice is tallied by itself, and the tallies
// are then joined in order.

part proofs/cycles

import parallel
import ./finite { is_finite }
import ./runge_kutta
import ./trace as traces { Trace }
import ./trace_method { Curve, curve_of }

// A cycle runs from one rise to the next. Its points begin with the upper point of its own rise,
// and end with the lower point of the next.
pub data Cycle {
  rise_time: F64,
  // The time to the next rise. It's never negative, even if time runs backward.
  period: F64,
  lowest: F64,
  highest: F64,
  // The time of the first point that has the highest value.
  time_of_highest: F64,
}

// This is the time of the first point whose state or value holds a NaN or an infinity.
pub data PointNotFinite { time: F64 }

PointNotFinite is Shown {
  fn text(self) -> LogLine { "the state or the quantity at the time {@time} isn't finite" }
}

// The quantity at one point.
data Measurement { time: F64, value: F64 }

data Extremes { lowest: F64, highest: F64, time_of_highest: F64 }

const no_points = Extremes {
  lowest: F64.infinity(),
  highest: -F64.infinity(),
  time_of_highest: 0.0,
}

// A rise, and the extremes of the points between the rise before it and itself.
data Rise { time: F64, before: Extremes }

// What's kept of some points in a row: their rises, and the extremes from the last of those on.
data Tally { rises: List<Rise> = [], rest: Extremes = no_points }

type TallyResult = whole(Tally) | not_finite_at(F64)

// Its claims are on `parareal.find_cycles`, where a user reads them.
pub fn find<n>(
  trace: Trace<n>,
  rates: pure fn(F64, [F64; n]) -> [F64; n] uses nothing,
  quantity: pure fn(F64, [F64; n]) -> F64 uses nothing,
  level: F64,
) -> List<Cycle> fails PointNotFinite {
  match tally_all(trace, rates, quantity, level) {
    :whole(tally) => {
      cycles = List.filled_by(max(tally.rises.size - 1, 0), k => {
        cycle_between(tally.rises[k], tally.rises[k + 1])
      })

      proof rises_bound_cycles(curve_of(trace, rates, quantity, level), tally, cycles)
      cycles
    }
    :not_finite_at(time) => fail PointNotFinite { time }
  }
}

// Tallies the slices on all cores, and joins their tallies in order.
fn tally_all<n>(
  trace: Trace<n>,
  rates: pure fn(F64, [F64; n]) -> [F64; n] uses nothing,
  quantity: pure fn(F64, [F64; n]) -> F64 uses nothing,
  level: F64,
) -> TallyResult {
  spec curve = curve_of(trace, rates, quantity, level)
  claim result.describes(curve, 0, curve.points.size - 1)

  tallies = parallel.filled_by(trace.boundary_states.size, boundary => {
    tally_from(boundary, trace, rates, quantity, level)
  })

  var total = Tally {}
  for boundary, tally in tallies {
    spec from = point_of(trace, boundary)

    invariant total.describes(curve, 0, from) or (boundary == 0 and identical(total, Tally {}))
    invariant boundary == 0 or curve.is_finite_in(0, from + 1)

    spec earlier = total
    spec to = point_of(trace, boundary + 1)
    prove tally.describes(curve, from, to)
    match tally {
      :whole(later) => {
        total.join(later)
        proof tallies_join(curve, earlier, later, total, 0, from, to)
      }
      :not_finite_at(time) => return :not_finite_at(time)
    }
  }

  :whole(total)
}

// Tallies the points after a boundary, up to and including the next one. The last boundary has
// none, but it still has to be finite.
fn tally_from<n>(
  boundary: Size,
  trace: Trace<n>,
  rates: pure fn(F64, [F64; n]) -> [F64; n] uses nothing,
  quantity: pure fn(F64, [F64; n]) -> F64 uses nothing,
  level: F64,
) -> TallyResult {
  require boundary < trace.boundary_states.size

  spec curve = curve_of(trace, rates, quantity, level)
  claim result.describes(curve, point_of(trace, boundary), point_of(trace, boundary + 1))

  first = trace.grid.steps_before(boundary)
  var state = trace.boundary_states[boundary]
  var previous =
    measure(trace.time_of(first), state, quantity) else return :not_finite_at(trace.time_of(first))
  var tally = Tally {}
  if boundary + 1 == trace.boundary_states.size { return :whole(tally) }

  last = trace.grid.steps_before(boundary + 1)
  for point in first + 1..last + 1 {
    invariant identical(state, trace_method.state_of(trace, point - 1, rates))
    invariant previous.is_at(curve, point - 1)
    invariant tally.describes(curve, first, point - 1)
    invariant curve.is_finite_in(first, point)

    state = if point < last {
      runge_kutta.take_steps(trace.grid, point - 1, 1, state, rates)
    } else {
      trace.boundary_states[boundary + 1]
    }

    prove identical(state, trace_method.state_of(trace, point, rates))
    time = trace.time_of(point)
    next = measure(time, state, quantity) else return :not_finite_at(time)
    prove next.is_at(curve, point)
    spec earlier = tally
    tally.add_point(previous, next, level)
    proof tally_grows(curve, earlier, tally, first, point)
    previous = next
  }

  :whole(tally)
}

// This is none unless the state and its value are both finite.
inline fn measure<n>(
  time: F64,
  state: [F64; n],
  quantity: pure fn(F64, [F64; n]) -> F64 uses nothing,
) -> Measurement? {
  if not is_finite(state) { return none }
  value = quantity(time, state)
  if value.is_finite() { Measurement { time, value } } else { none }
}

inline fn Tally.add_point(edit self, previous: Measurement, next: Measurement, level: F64) {
  if previous.value < level <= next.value { @add_rise(crossing_time(previous, next, level)) }
  @rest = @rest.followed_by(Extremes {
    lowest: next.value,
    highest: next.value,
    time_of_highest: next.time,
  })
}

fn Tally.add_rise(edit self, time: F64) {
  @rises.push(Rise { time, before: @rest })
  @rest = no_points
}

fn Tally.join(edit self, later: Tally) {
  claim @has_joined(old self, later, later.rises.size)
  claim identical(@rest, (old self).rest_after(later.rises.size).followed_by(later.rest))

  for k, rise in later.rises {
    invariant @has_joined(old self, later, k) and identical(@rest, (old self).rest_after(k))

    @rest = @rest.followed_by(rise.before)
    @add_rise(rise.time)
  }

  @rest = @rest.followed_by(later.rest)
}

// The earlier points win a tie.
inline fn Extremes.followed_by(self, later: Extremes) -> Extremes {
  top = if later.highest > @highest { later } else { self }
  Extremes { ..top, lowest: if later.lowest < @lowest { later.lowest } else { @lowest } }
}

// Where the straight line from a point below the level to one that isn't meets the level.
fn crossing_time(lower: Measurement, upper: Measurement, level: F64) -> F64 {
  // Two finite values can be too far apart to subtract, but their halves can't.
  scale = if (upper.value - lower.value).is_finite() { 1.0 } else { 0.5 }
  fraction = (scale * level - scale * lower.value) / (scale * upper.value - scale * lower.value)

  // Adding the whole step to the lower point's time could round past the upper one's.
  if fraction == 1.0 { upper.time } else { fraction.mul_add(upper.time - lower.time, lower.time) }
}

fn cycle_between(rise: Rise, next: Rise) -> Cycle {
  Extremes { lowest, highest, time_of_highest } = next.before
  Cycle {
    rise_time: rise.time,
    period: (next.time - rise.time).abs(),
    lowest,
    highest,
    time_of_highest,
  }
}
