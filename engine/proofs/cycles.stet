// What a tally holds, and why tallying the slices apart loses nothing.

part of cycles

spec fn extremes_of(curve: Curve, first: Int, end: Int) -> Extremes {
  opaque

  if not (0 <= first < end <= curve.points.size) { return no_points }
  top = curve.points[curve.highest_point(first, end)]
  lowest = curve.points[curve.lowest_point(first, end)].value
  Extremes { lowest, highest: top.value, time_of_highest: top.time }
}

// Where the points that lead up to rise `i` begin.
spec fn start_before(rises: [Int], i: Int, from: Int) -> Int {
  if 0 < i <= rises.size { rises[i - 1] } else { from + 1 }
}

// Whether this is the tally of the points after `from`, up to and including `to`.
spec fn Tally.describes(self, curve: Curve, from: Int, to: Int) -> Bool {
  opaque

  if not (from <= to and curve.is_finite_in(from, to + 1)) { return false }
  rises = curve.rises(from, to)
  @rises.size == rises.size
    and identical(@rest, extremes_of(curve, start_before(rises, rises.size, from), to + 1))
    and every i, rise in @rises {
      identical(rise.time, curve.rise_time(rises[i]))
        and identical(rise.before, extremes_of(curve, start_before(rises, i, from), rises[i]))
    }
}

spec fn TallyResult.describes(self, curve: Curve, from: Int, to: Int) -> Bool {
  match self {
    :whole(tally) => tally.describes(curve, from, to) and curve.is_finite_in(from, to + 1)
    :not_finite_at(time) => curve.first_blows_up_at(time, from)
  }
}

// A boundary's point, or the last point if the history has no such boundary.
spec fn point_of<n>(trace: Trace<n>, boundary: Int) -> Int {
  min(boundary, trace.boundary_states.size - 1) * trace.grid.steps_per_slice
}

spec fn Measurement.is_at(self, curve: Curve, k: Int) -> Bool {
  0 <= k < curve.points.size
    and identical((@time, @value), (curve.points[k].time, curve.points[k].value))
}

// Whether this is `earlier`, with the first `count` of the later rises added.
spec fn Tally.has_joined(self, earlier: Tally, later: Tally, count: Int) -> Bool {
  0 <= count <= later.rises.size
    and @rises.size == earlier.rises.size + count
    and (every i, rise in earlier.rises { identical(@rises[i], rise) })
    and every i in earlier.rises.size..@rises.size {
      rise = later.rises[i - earlier.rises.size]
      identical(@rises[i].time, rise.time)
        and identical(
          @rises[i].before,
          earlier.rest_after(i - earlier.rises.size).followed_by(rise.before),
        )
    }
}

spec fn Tally.rest_after(self, more_rises: Int) -> Extremes {
  if more_rises == 0 { @rest } else { no_points }
}

proof fn extremes_join(curve: Curve, first: Int, middle: Int, end: Int) {
  require first <= middle <= end, curve.is_finite_in(first, end)
  decreases end - middle
  claim identical(
    extremes_of(curve, first, middle).followed_by(extremes_of(curve, middle, end)),
    extremes_of(curve, first, end),
  )

  if end > middle { extremes_join(curve, first, middle, end - 1) }
}

proof fn rises_join(curve: Curve, from: Int, middle: Int, to: Int) {
  require 0 <= from <= middle <= to < curve.points.size
  decreases to - middle
  claim curve.rises(from, to) == curve.rises(from, middle) + curve.rises(middle, to)

  if to > middle { rises_join(curve, from, middle, to - 1) }
}

proof fn tallies_join(
  curve: Curve,
  earlier: Tally,
  later: Tally,
  whole: Tally,
  from: Int,
  middle: Int,
  to: Int,
) {
  require earlier.describes(curve, from, middle), later.describes(curve, middle, to)
  require whole.has_joined(earlier, later, later.rises.size)
  require identical(whole.rest, earlier.rest_after(later.rises.size).followed_by(later.rest))
  claim whole.describes(curve, from, to)

  rises_join(curve, from, middle, to)
  (rises, later_rises) = (curve.rises(from, to), curve.rises(middle, to))
  extremes_join(
    curve,
    start_before(rises, rises.size, from),
    start_before(later_rises, later_rises.size, middle),
    to + 1,
  )
  prove every i, rise in whole.rises {
    identical(rise.time, curve.rise_time(rises[i]))
      and identical(rise.before, extremes_of(curve, start_before(rises, i, from), rises[i]))
  } by {
    k = i - earlier.rises.size
    if k >= 0 {
      prove rises[i] == later_rises[k]
      extremes_join(
        curve,
        start_before(rises, i, from),
        start_before(later_rises, k, middle),
        rises[i],
      )
    }
  }
}

// Whether this is `earlier`, with point `k` added.
spec fn Tally.has_added(self, earlier: Tally, curve: Curve, k: Int) -> Bool {
  if not (0 < k < curve.points.size) { return false }
  point = curve.points[k]
  alone = Extremes { lowest: point.value, highest: point.value, time_of_highest: point.time }
  if curve.points[k - 1].value < curve.level <= point.value {
    identical(@rises, earlier.rises + [Rise { time: curve.rise_time(k), before: earlier.rest }])
      and identical(@rest, no_points.followed_by(alone))
  } else {
    identical(@rises, earlier.rises) and identical(@rest, earlier.rest.followed_by(alone))
  }
}

proof fn tally_grows(curve: Curve, earlier: Tally, tally: Tally, from: Int, to: Int) {
  require earlier.describes(curve, from, to - 1), tally.has_added(earlier, curve, to)
  require curve.points[to].is_finite()
  claim tally.describes(curve, from, to)
}

// The cycles between a whole curve's tallied rises are the curve's own.
proof fn rises_bound_cycles(curve: Curve, tally: Tally, cycles: [Cycle]) {
  require tally.describes(curve, 0, curve.points.size - 1)
  require cycles.size == max(tally.rises.size - 1, 0)
  require every k, cycle in cycles {
    identical(cycle, cycle_between(tally.rises[k], tally.rises[k + 1]))
  }

  claim curve.has_cycles(cycles)
}
