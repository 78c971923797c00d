// Both readings at their plainest, from a list of every point. However the package arranges that
// work, it has to give these answers, bit for bit.

import ../../engine/plan as plans
import ../../parareal { Cycle, Plan, PointNotFinite, StateNotFinite, TimeOutside }
import ./plain

pub data Point<n> { time: F64, state: [F64; n] }

pub fn points_of<n>(
  plan: Plan,
  states: [[F64; n]],
  rates: pure fn(F64, [F64; n]) -> [F64; n] uses nothing,
) -> List<Point<n>> {
  grid = plans.fine_grid(plan)
  var points = List<Point<n>>()
  for boundary, start in states {
    points.push(Point { time: plan.boundary_time(boundary), state: start })
    if boundary == states.size - 1 { break }

    var state = start
    for _ in 1..plan.fine_steps_per_slice {
      steps = F64(points.size - 1)
      times = [grid.time_after(steps), grid.time_after(steps + 0.5), grid.time_after(steps + 1.0)]
      state = after_step(times, grid.step_size, state, rates)
      points.push(Point { time: times[2], state })
    }
  }

  points
}

pub fn states_at<n>(
  points: [Point<n>],
  rates: pure fn(F64, [F64; n]) -> [F64; n] uses nothing,
  times: [F64],
) -> List<[F64; n]> {
  (start, end) = (points[0].time, points[points.size - 1].time)
  for index, time in times {
    if not time.is_finite() or time < min(start, end) or time > max(start, end) {
      fail TimeOutside { index, time }
    }
  }

  var states = List<[F64; n]>()
  for index, time in times {
    point = points.last_where(point => if start < end {
      point.time <= time
    } else {
      point.time >= time
    }) else panic("the start is past the time")

    h = time - point.time
    state = if h == 0.0 {
      point.state
    } else {
      after_step([point.time, h.mul_add(0.5, point.time), time], h, point.state, rates)
    }

    if not state.all(x => x.is_finite()) { fail StateNotFinite { index, time } }
    states.push(state)
  }

  states
}

pub fn find_cycles<n>(
  points: [Point<n>],
  quantity: pure fn(F64, [F64; n]) -> F64 uses nothing,
  level: F64,
) -> List<Cycle> {
  values = points.map(point => quantity(point.time, point.state))
  for k, point in points {
    if not (point.state.all(x => x.is_finite()) and values[k].is_finite()) {
      fail PointNotFinite { time: point.time }
    }
  }

  // Each rise's upper point and time.
  var rises = List<(Int, F64)>()
  for k in 1..points.size {
    if values[k - 1] < level and values[k] >= level {
      fraction = (level - values[k - 1]) / (values[k] - values[k - 1])
      (from, to) = (points[k - 1].time, points[k].time)
      rises.push((k, if fraction == 1.0 { to } else { fraction.mul_add(to - from, from) }))
    }
  }

  var cycles = List<Cycle>()
  for r in 1..rises.size {
    ((first, rise_time), (end, next_time)) = (rises[r - 1], rises[r])
    var bottom = first, top = first
    for k in first..end {
      if values[k] < values[bottom] { bottom = k }
      if values[k] > values[top] { top = k }
    }

    period = (next_time - rise_time).abs()
    (lowest, highest) = (values[bottom], values[top])
    cycles.push(Cycle { rise_time, period, lowest, highest, time_of_highest: points[top].time })
  }

  cycles
}

// `times` are the step's start, middle and end.
fn after_step<n>(
  times: [F64; 3],
  h: F64,
  y: [F64; n],
  rates: pure fn(F64, [F64; n]) -> [F64; n] uses nothing,
) -> [F64; n] {
  k1 = rates(times[0], y)
  k2 = rates(times[1], plain.moved_by(y, k1, h / 2.0))
  k3 = rates(times[1], plain.moved_by(y, k2, h / 2.0))
  k4 = rates(times[2], plain.moved_by(y, k3, h))
  var end = y
  for i in 0..n {
    end[i] = ((k2[i] + k3[i]).mul_add(2.0, k1[i]) + k4[i]).mul_add(h / 6.0, y[i])
  }

  end
}
