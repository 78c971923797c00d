// The concurrent half of parareal: advances many slices at once, each from a state of its own.

import parallel
import ./method
import ./plan { Grid, StepNumber }
import ./runge_kutta

// How many slices a core runs side by side.
type Lanes = one | eight | sixteen

// Eight lanes fill a vector of AVX-512. Its steps each wait for the last, so two vectors take
// hardly longer, as long as both fit in the registers.
inline fn lanes_for<n>(slices: Size, may_group: Bool) -> Lanes {
  if not may_group or n > runge_kutta.max_side_by_side_components or slices < 8 { return :one }
  if n <= 4 and slices >= 16 { :sixteen } else { :eight }
}

// Roughly how many steps a core takes in these slices, in the time of one step in a lone slice. A
// larger model gains less, since by itself it already keeps more of the processor busy.
//
// The 9 is what the benchmark's star gains with AVX-512, and the 2 is what its chain gains. No
// measurement is on record for the 4 between them. They only size the bands' lead, so a poor one
// costs time and never changes the answer.
pub fn speedup<n>(slices: Size, may_group: Bool) -> Size {
  match lanes_for<n>(slices, may_group) {
    :one => 1
    :eight => if n <= runge_kutta.max_joined_components { 4 } else { 2 }
    :sixteen => 9
  }
}

// The same steps in each of some neighboring slices: `steps` of them, after the `steps_done` that
// each has taken already.
pub data Stretch { grid: Grid, first_slice: Size, steps_done: Size, steps: Size }
  where steps_done + steps <= grid.steps_per_slice

// The grid's number for a step of the stretch, in its slice at `offset`.
fn Stretch.step_number(self, offset: Size, step: Size) -> StepNumber {
  require @first_slice + offset < @grid.slices, @steps_done + step <= @grid.steps_per_slice

  @grid.steps_before(@first_slice + offset) + @steps_done + step
}

// Where the slice at `offset` is after it has taken so many of the stretch's steps, in order.
pub spec fn Stretch.after_steps<n>(
  self,
  offset: Int,
  steps: Int,
  start: [F64; n],
  rates: pure fn(F64, [F64; n]) -> [F64; n] uses nothing,
) -> [F64; n] {
  first = (@first_slice + offset) * @grid.steps_per_slice + @steps_done
  method.after_steps(@grid, first, steps, start, rates)
}

// Every slice has taken each of the stretch's steps once, in order.
pub spec fn Stretch.carries<n>(
  self,
  starts: [[F64; n]],
  ends: [[F64; n]],
  rates: pure fn(F64, [F64; n]) -> [F64; n] uses nothing,
) -> Bool {
  ends.size == starts.size and every k in 0..ends.size {
    identical(ends[k], @after_steps(k, @steps, starts[k], rates))
  }
}

// Carries each slice's state through the stretch. Where it ends depends on that state alone, so it
// doesn't matter which thread or lane takes it.
pub fn advance_slices<n>(
  stretch: Stretch,
  edit states: [[F64; n]],
  may_group: Bool,
  rates: pure fn(F64, [F64; n]) -> [F64; n] uses nothing,
) {
  require stretch.first_slice + states.size <= stretch.grid.slices

  claim stretch.carries(old states, states, rates)

  match lanes_for<n>(states.size, may_group) {
    :sixteen => advance_in_groups<n, 16>(stretch, edit states, rates)
    :eight => advance_in_groups<n, 8>(stretch, edit states, rates)
    :one => states.parallel_each((offset, edit state) => {
      state = advance_alone(stretch, offset, state, rates)
    })
  }
}

fn advance_alone<n>(
  stretch: Stretch,
  offset: Size,
  start: [F64; n],
  rates: pure fn(F64, [F64; n]) -> [F64; n] uses nothing,
) -> [F64; n] {
  require stretch.first_slice + offset < stretch.grid.slices

  claim identical(result, stretch.after_steps(offset, stretch.steps, start, rates))

  runge_kutta.take_steps(stretch.grid, stretch.step_number(offset, 0), stretch.steps, start, rates)
}

// Shares the slices evenly among as many groups as they can fill, so that no lane is left empty.
fn advance_in_groups<n, lanes>(
  stretch: Stretch,
  edit states: [[F64; n]],
  rates: pure fn(F64, [F64; n]) -> [F64; n] uses nothing,
) {
  require states.size >= lanes, stretch.first_slice + states.size <= stretch.grid.slices

  claim stretch.carries(old states, states, rates)

  bounds = group_bounds<lanes>(states.size)
  parallel.parts(edit states, bounds, (k, edit group) => {
    // The invariants below index both lists.
    invariant states.size == old states.size

    // The earlier groups are done, and the rest are untouched.
    invariant every i in 0..bounds[k] {
      identical(states[i], stretch.after_steps(i, stretch.steps, (old states)[i], rates))
    }

    invariant every i in bounds[k]..states.size { identical(states[i], (old states)[i]) }

    fits = 0 <= k < bounds.size
      and group.size >= lanes
      and stretch.first_slice + bounds[k] + group.size <= stretch.grid.slices

    // The check below stays, since a user's build doesn't repeat this proof.
    prove fits
    if not fits { panic("a group doesn't match its bounds") }

    part = Stretch { ..stretch, first_slice: stretch.first_slice + bounds[k] }
    advance_group<n, lanes>(part, edit group, rates)
  })
}

// Where each group begins, and then where the last one ends.
fn group_bounds<lanes>(slices: Size) -> List<Size> {
  require slices >= lanes

  claim result.size > 1 and result[0] == 0 and result[result.size - 1] == slices
  claim every k in 1..result.size { result[k - 1] + lanes <= result[k] <= slices }

  groups = slices / lanes
  (size, larger_groups) = (slices / groups, slices % groups)
  List.filled_by(groups + 1, k => k * size + min(k, larger_groups))
}

// Advances a group on one core. If it has more slices than lanes, they take turns: the stretch is
// cut into a piece for each lane, and the lanes make laps of the slices, a piece at a time.
fn advance_group<n, lanes>(
  stretch: Stretch,
  edit states: [[F64; n]],
  rates: pure fn(F64, [F64; n]) -> [F64; n] uses nothing,
) {
  require states.size >= lanes, stretch.first_slice + states.size <= stretch.grid.slices

  claim stretch.carries(old states, states, rates)

  piece = if states.size > lanes { stretch.steps / lanes } else { 0 }
  if piece > 0 { take_laps<n, lanes>(stretch, piece, edit states, rates) }

  done = piece * lanes
  rest = Stretch { ..stretch, steps_done: stretch.steps_done + done, steps: stretch.steps - done }
  take_turns<n, lanes>(rest, 0, edit states, rates)
  for offset in lanes..states.size {
    states[offset] = advance_alone(rest, offset, states[offset], rates)
  }
}

// Takes the stretch's first pieces, one for each lane. In the first lap every slice has a turn at
// the first piece, in the next lap at the piece that follows it, and so on.
fn take_laps<n, lanes>(
  stretch: Stretch,
  piece: Size,
  edit states: [[F64; n]],
  rates: pure fn(F64, [F64; n]) -> [F64; n] uses nothing,
) {
  require states.size >= lanes, stretch.first_slice + states.size <= stretch.grid.slices
  require piece * lanes <= stretch.steps

  claim Stretch { ..stretch, steps: piece * lanes }.carries(old states, states, rates)

  var laps: Size = 0, next: Size = 0
  for pass in 0..states.size {
    invariant next < states.size and laps * states.size + next == pass * lanes
    invariant pass == states.size or laps + (if next + lanes > states.size { 1 } else { 0 }) < lanes
    invariant every k in 0..states.size {
      identical(
        states[k],
        stretch.after_steps(
          k,
          laps * piece + if k < next { piece } else { 0 },
          (old states)[k],
          rates,
        ),
      )
    }

    lap = Stretch { ..stretch, steps_done: stretch.steps_done + laps * piece, steps: piece }
    take_turns<n, lanes>(lap, next, edit states, rates)
    if next + lanes < states.size {
      next += lanes
    } else {
      (laps, next) = (laps + 1, next + lanes - states.size)
    }
  }
}

// Takes one turn in each lane, for the slices from `first` on. Any lanes that are left over go back
// to the first slices, and take the piece after this one. With a slice for each lane, no slice is
// in two at once.
fn take_turns<n, lanes>(
  piece: Stretch,
  first: Size,
  edit states: [[F64; n]],
  rates: pure fn(F64, [F64; n]) -> [F64; n] uses nothing,
) {
  require states.size >= lanes, piece.first_slice + states.size <= piece.grid.slices
  require first < states.size
  require first + lanes <= states.size
    or piece.steps_done + 2 * piece.steps <= piece.grid.steps_per_slice

  claim states.size == old states.size
  claim every k in 0..states.size {
    start = (old states)[k]
    if first <= k < first + lanes {
      identical(states[k], piece.after_steps(k, piece.steps, start, rates))
    } else if k + states.size < first + lanes {
      identical(
        states[k],
        Stretch { ..piece, steps_done: piece.steps_done + piece.steps }.after_steps(
          k, piece.steps, start, rates,
        ),
      )
    } else {
      identical(states[k], start)
    }
  }

  var first_steps: [StepNumber; lanes] = [0; lanes], starts = [[0.0; n]; lanes]
  for lane in 0..lanes {
    offset = wrapped(first + lane, states.size)
    first_steps[lane] = piece.step_number(offset, if offset < first { piece.steps } else { 0 })
    starts[lane] = states[offset]
  }

  ends = runge_kutta.take_steps_side_by_side(piece.grid, first_steps, piece.steps, starts, rates)
  for lane in 0..lanes { states[wrapped(first + lane, states.size)] = ends[lane] }
}

inline fn wrapped(offset: Int, size: Size) -> Int {
  if offset < size { offset } else { offset - size }
}
