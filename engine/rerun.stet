// The concurrent half of parareal: crosses many slices at once, each from a state of its own.

import parallel
import ./plan { Grid }
import ./runge_kutta

// Returns where each slice ends, for the slices from `first_slice` on. A slice's end depends on its
// start alone, so it doesn't matter which thread takes it.
pub fn cross_slices<n>(
  grid: Grid,
  first_slice: Size,
  starts: [[F64; n]],
  rates: pure fn(F64, [F64; n]) -> [F64; n] uses nothing,
) -> List<[F64; n]> {
  parallel.filled_by(
    starts.size,
    k => runge_kutta.cross_slice(grid, first_slice + k, starts[k], rates),
  )
}
