// The concurrent half of parareal: advances many slices at once, each from a state of its own.

import parallel
import ./plan { Grid }
import ./runge_kutta

// A group of slices fills one vector of AVX-512, or two. One vector's steps each wait for the last,
// so two take hardly longer, as long as the model is small enough to keep both in the registers.
const one_vector = 8
const two_vectors = 16
const max_components_in_two_vectors = 4

// With more components than this, the compiler doesn't vectorize the lanes, and they only cost
// time.
const max_grouped_components = 32

// The same steps in each of some neighboring slices: `steps` of them, after the `steps_done` that
// each has taken already.
pub data Stretch { grid: Grid, first_slice: Size, steps_done: Size, steps: Size }

// The grid's number for a step of the stretch, in its slice at `offset`.
fn Stretch.step_number(self, offset: Size, step: Size) -> F64 {
  @grid.steps_before(@first_slice + offset) + F64(@steps_done + step)
}

// Carries each slice's state through the stretch. Where it ends depends on that state alone, so it
// doesn't matter which thread or lane takes it.
pub fn advance_slices<n>(
  stretch: Stretch,
  edit states: [[F64; n]],
  may_group: Bool,
  rates: pure fn(F64, [F64; n]) -> [F64; n] uses nothing,
) {
  if n <= max_components_in_two_vectors and may_group and states.size >= two_vectors {
    advance_in_groups<n, two_vectors>(stretch, edit states, rates)
  } else if n <= max_grouped_components and may_group and states.size >= one_vector {
    advance_in_groups<n, one_vector>(stretch, edit states, rates)
  } else {
    states.parallel_each((offset, edit state) => {
      first_step = stretch.step_number(offset, 0)
      state = runge_kutta.advance(stretch.grid, first_step, stretch.steps, state, rates)
    })
  }
}

// Shares the slices evenly among as many groups as they can fill, so that no lane is left empty.
fn advance_in_groups<n, lanes>(
  stretch: Stretch,
  edit states: [[F64; n]],
  rates: pure fn(F64, [F64; n]) -> [F64; n] uses nothing,
) {
  require states.size >= lanes

  groups = states.size / lanes
  (size, larger_groups) = (states.size / groups, states.size % groups)
  bounds = List.filled_by(groups + 1, k => k * size + min(k, larger_groups))
  parallel.parts(edit states, bounds, (k, edit group) => {
    part = Stretch { ..stretch, first_slice: stretch.first_slice + bounds[k] }
    advance_group<n, lanes>(part, edit group, rates)
  })
}

// Advances a group on one core. If it has more slices than lanes, they take turns: the stretch is
// cut into a piece for each lane, and the lanes go round and round the slices, a piece at a time.
fn advance_group<n, lanes>(
  stretch: Stretch,
  edit states: [[F64; n]],
  rates: pure fn(F64, [F64; n]) -> [F64; n] uses nothing,
) {
  require states.size >= lanes

  piece = if states.size > lanes { stretch.steps / lanes } else { 0 }
  if piece > 0 {
    for pass in 0..states.size {
      take_turns<n, lanes>(Stretch { ..stretch, steps: piece }, pass * lanes, edit states, rates)
    }
  }

  done = piece * lanes
  rest = Stretch { ..stretch, steps_done: stretch.steps_done + done, steps: stretch.steps - done }
  take_turns<n, lanes>(rest, 0, edit states, rates)
  for offset in lanes..states.size {
    first_step = rest.step_number(offset, 0)
    states[offset] = runge_kutta.advance(rest.grid, first_step, rest.steps, states[offset], rates)
  }
}

// Takes one turn in each lane. Every slice has a turn at the first piece, then every slice at the
// piece that follows it, and so on. With a slice for each lane, no slice is in two at once.
fn take_turns<n, lanes>(
  first_piece: Stretch,
  first_turn: Size,
  edit states: [[F64; n]],
  rates: pure fn(F64, [F64; n]) -> [F64; n] uses nothing,
) {
  require states.size >= lanes

  var first_steps = [0.0; lanes], starts = [[0.0; n]; lanes]
  for lane in 0..lanes {
    (pieces_done, offset) = ((first_turn + lane) / states.size, (first_turn + lane) % states.size)
    first_steps[lane] = first_piece.step_number(offset, pieces_done * first_piece.steps)
    starts[lane] = states[offset]
  }

  Stretch { grid, steps, .. } = first_piece
  ends = runge_kutta.advance_side_by_side(grid, first_steps, steps, starts, rates)
  for lane in 0..lanes { states[(first_turn + lane) % states.size] = ends[lane] }
}
