// The concurrent half of parareal: crosses many slices at once, each from a state of its own.

import parallel
import ./plan { Grid }
import ./runge_kutta { lanes }

// With more components than this, the compiler doesn't vectorize the lanes, and they only cost
// time.
const max_grouped_components = 32

// Groups make fewer jobs for the threads. A package can't ask how many cores there are, so it only
// groups a plan that has enough slices to keep 32 busy.
const min_grouped_slices = 32 * lanes

pub fn is_worth_grouping(slices: Size) -> Bool { slices >= min_grouped_slices }

// Returns where each slice ends, for the slices from `first_slice` on. A slice's end depends on its
// start alone, so it doesn't matter which thread or lane takes it.
pub fn cross_slices<n>(
  grid: Grid,
  first_slice: Size,
  starts: [[F64; n]],
  may_group: Bool,
  rates: pure fn(F64, [F64; n]) -> [F64; n] uses nothing,
) -> List<[F64; n]> {
  if n <= max_grouped_components {
    if may_group and starts.size >= lanes {
      return cross_in_groups(grid, first_slice, starts, rates)
    }
  }

  parallel.filled_by(
    starts.size,
    k => runge_kutta.cross_slice(grid, first_slice + k, starts[k], rates),
  )
}

fn cross_in_groups<n>(
  grid: Grid,
  first_slice: Size,
  starts: [[F64; n]],
  rates: pure fn(F64, [F64; n]) -> [F64; n] uses nothing,
) -> List<[F64; n]> {
  var ends = copy starts
  ends.parallel_chunks(lanes, (offset, edit group) => {
    // A short group's spare lanes repeat its first slice, so that the model is never asked about a
    // time past the plan's end.
    var slices: [Size; lanes] = [first_slice + offset; lanes], states = [group[0]; lanes]
    for lane, start in group {
      slices[lane] = first_slice + offset + lane
      states[lane] = start
    }

    group.copy_from(runge_kutta.cross_side_by_side(grid, slices, states, rates)[..group.size])
  })

  ends
}
