// The concurrent half of parareal: advances many slices at once, each from a state of its own.

import parallel
import ./plan { Grid, StepNumber }
import ./runge_kutta

// How many slices a core runs side by side.
type Lanes = one | eight | sixteen

// Eight lanes fill a vector of AVX-512. Its steps each wait for the last, so two vectors take
// hardly longer, as long as both fit in the registers.
inline fn lanes_for<n>(slices: Size, may_group: Bool) -> Lanes {
  if not may_group or n > runge_kutta.max_side_by_side_components or slices < 8 { return :one }
  if n <= 4 and slices >= 16 { :sixteen } else { :eight }
}

// Roughly how many steps a core takes in these slices, in the time of one step in a lone slice. A
// larger model gains less, since by itself it already keeps more of the processor busy.
pub fn speedup<n>(slices: Size, may_group: Bool) -> Size {
  match lanes_for<n>(slices, may_group) {
    :one => 1
    :eight => if n <= 8 { 4 } else { 2 }
    :sixteen => 9
  }
}

// The same steps in each of some neighboring slices: `steps` of them, after the `steps_done` that
// each has taken already.
pub data Stretch { grid: Grid, first_slice: Size, steps_done: Size, steps: Size }

// The grid's number for a step of the stretch, in its slice at `offset`.
fn Stretch.step_number(self, offset: Size, step: Size) -> StepNumber {
  @grid.steps_before(@first_slice + offset) + @steps_done + step
}

// Carries each slice's state through the stretch. Where it ends depends on that state alone, so it
// doesn't matter which thread or lane takes it.
pub fn advance_slices<n>(
  stretch: Stretch,
  edit states: [[F64; n]],
  may_group: Bool,
  rates: pure fn(F64, [F64; n]) -> [F64; n] uses nothing,
) {
  match lanes_for<n>(states.size, may_group) {
    :sixteen => advance_in_groups<n, 16>(stretch, edit states, rates)
    :eight => advance_in_groups<n, 8>(stretch, edit states, rates)
    :one => states.parallel_each((offset, edit state) => {
      first_step = stretch.step_number(offset, 0)
      state = runge_kutta.advance(stretch.grid, first_step, stretch.steps, state, rates)
    })
  }
}

// Shares the slices evenly among as many groups as they can fill, so that no lane is left empty.
fn advance_in_groups<n, lanes>(
  stretch: Stretch,
  edit states: [[F64; n]],
  rates: pure fn(F64, [F64; n]) -> [F64; n] uses nothing,
) {
  require states.size >= lanes

  groups = states.size / lanes
  (size, larger_groups) = (states.size / groups, states.size % groups)
  bounds = List.filled_by(groups + 1, k => k * size + min(k, larger_groups))
  parallel.parts(edit states, bounds, (k, edit group) => {
    part = Stretch { ..stretch, first_slice: stretch.first_slice + bounds[k] }
    advance_group<n, lanes>(part, edit group, rates)
  })
}

// Advances a group on one core. If it has more slices than lanes, they take turns: the stretch is
// cut into a piece for each lane, and the lanes go round and round the slices, a piece at a time.
fn advance_group<n, lanes>(
  stretch: Stretch,
  edit states: [[F64; n]],
  rates: pure fn(F64, [F64; n]) -> [F64; n] uses nothing,
) {
  require states.size >= lanes

  piece = if states.size > lanes { stretch.steps / lanes } else { 0 }
  if piece > 0 {
    for pass in 0..states.size {
      take_turns<n, lanes>(Stretch { ..stretch, steps: piece }, pass * lanes, edit states, rates)
    }
  }

  done = piece * lanes
  rest = Stretch { ..stretch, steps_done: stretch.steps_done + done, steps: stretch.steps - done }
  take_turns<n, lanes>(rest, 0, edit states, rates)
  for offset in lanes..states.size {
    first_step = rest.step_number(offset, 0)
    states[offset] = runge_kutta.advance(rest.grid, first_step, rest.steps, states[offset], rates)
  }
}

// Takes one turn in each lane. Every slice has a turn at the first piece, then every slice at the
// piece that follows it, and so on. With a slice for each lane, no slice is in two at once.
fn take_turns<n, lanes>(
  first_piece: Stretch,
  first_turn: Size,
  edit states: [[F64; n]],
  rates: pure fn(F64, [F64; n]) -> [F64; n] uses nothing,
) {
  require states.size >= lanes

  var first_steps: [StepNumber; lanes] = [0; lanes], starts = [[0.0; n]; lanes]
  for lane in 0..lanes {
    (pieces_done, offset) = ((first_turn + lane) / states.size, (first_turn + lane) % states.size)
    first_steps[lane] = first_piece.step_number(offset, pieces_done * first_piece.steps)
    starts[lane] = states[offset]
  }

  Stretch { grid, steps, .. } = first_piece
  ends = runge_kutta.advance_side_by_side(grid, first_steps, steps, starts, rates)
  for lane in 0..lanes { states[(first_turn + lane) % states.size] = ends[lane] }
}
