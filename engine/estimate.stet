// The serial half of parareal: a forecast of the boundary states, and the sweep that corrects it.
// `cheap(slice, state)` is always the cheap integrator's state at the end of a slice.

// The start, or the accurate integrator's state at this boundary, holds a NaN or an infinity.
pub data NotFinite { boundary: Int }

NotFinite is Shown {
  fn text(self) -> LogLine { "the state at boundary {@boundary} isn't finite" }
}

pub fn is_finite<n>(state: [F64; n]) -> Bool { state.all(x => x.is_finite()) }

// The best guess so far at each boundary's state. The first `rounds` slices are *settled*: they end
// where the accurate integrator does. The later ones that have a starting state are *open*.
pub type Estimate<n> {
  pub readonly slices: Size,
  pub readonly rounds: Size,
  // These stop short where a guess isn't finite, and later rounds try again from there.
  pub readonly states: List<[F64; n]>,
  // Where the cheap integrator ends each open slice.
  forecasts: List<[F64; n]>,
}
  claim @rounds < @states.size <= @slices + 1
  claim @forecasts.size == min(@states.size, @slices) - @rounds
  claim every state in @states { is_finite(state) }

// The estimate before any round, from the cheap integrator alone.
pub fn Estimate.forecast<n>(
  slices: Size,
  start: [F64; n],
  cheap: pure fn(Size, [F64; n]) -> [F64; n] uses nothing,
) -> Estimate<n> fails NotFinite {
  claim fails == not is_finite(start)
  claim if succeeds {
    result.slices == slices and result.rounds == 0 and identical(result.states[0], start)
  }

  if not is_finite(start) { fail NotFinite { boundary: 0 } }
  sweep(slices, [start], [], [], cheap)
}

// The starting state of each open slice. The first is slice number `rounds`.
pub fn Estimate.open_starts<n>(self) -> [[F64; n]] { @states[@rounds..min(@states.size, @slices)] }

// The estimate after one more round, given where the accurate integrator ends each open slice.
pub fn Estimate.corrected<n>(
  self,
  accurate_ends: [[F64; n]],
  cheap: pure fn(Size, [F64; n]) -> [F64; n] uses nothing,
) -> Estimate<n> fails NotFinite {
  require @rounds < @slices, accurate_ends.size == @open_starts().size

  claim fails == not is_finite(accurate_ends[0])
  claim if succeeds { result.slices == @slices and result.rounds == @rounds + 1 }

  // What was settled stays as it was, and one more slice ends where the accurate integrator did.
  claim if succeeds {
    every k in 0..=@rounds { identical(result.states[k], @states[k]) }
  }

  claim if succeeds { identical(result.states[@rounds + 1], accurate_ends[0]) }

  // The first open slice began at a settled state, so its accurate end is final. It's taken as it
  // is, since adding a correction of zero would let in a forecast's NaN.
  if not is_finite(accurate_ends[0]) { fail NotFinite { boundary: @rounds + 1 } }
  var settled = copy @states[..@rounds + 1]
  settled.push(accurate_ends[0])
  sweep(@slices, settled, accurate_ends[1..], @forecasts[1..], cheap)
}

// Carries the cheap integrator on from the settled states, and corrects it on the slices that the
// last round ran with both integrators.
fn sweep<n>(
  slices: Size,
  take settled: List<[F64; n]>,
  accurate_ends: [[F64; n]],
  old_forecasts: [[F64; n]],
  cheap: pure fn(Size, [F64; n]) -> [F64; n] uses nothing,
) -> Estimate<n> {
  require 1 <= settled.size <= slices + 1, old_forecasts.size == accurate_ends.size
  proved require every state in settled { is_finite(state) }

  claim result.slices == slices and result.rounds == (old settled).size - 1
  claim every k in 0..=result.rounds { identical(result.states[k], (old settled)[k]) }

  rounds = settled.size - 1
  var states = settled, forecasts = List<[F64; n]>()
  for slice in rounds..slices {
    forecast = cheap(slice, states[slice])
    forecasts.push(forecast)

    open = slice - rounds
    guess = if open < accurate_ends.size {
      shifted(accurate_ends[open], old_forecasts[open], forecast)
    } else {
      forecast
    }

    if not is_finite(guess) { break }
    states.push(guess)
  }

  Estimate { slices, rounds, states, forecasts }
}

// Parareal's correction: moves an accurate end as far as the forecast has moved. The forecasts are
// subtracted first, so that wild ones can't round the accurate end away.
fn shifted<n>(accurate_end: [F64; n], old_forecast: [F64; n], forecast: [F64; n]) -> [F64; n] {
  var end = accurate_end
  for i in 0..n { end[i] += forecast[i] - old_forecast[i] }
  end
}

// The largest change in any component at any boundary, as a fraction of that component's largest
// size in this estimate. It's infinite if either estimate stops short.
pub fn Estimate.change_from<n>(self, earlier: Estimate<n>) -> F64 {
  require earlier.slices == @slices

  claim if @states.size <= @slices { result == F64.infinity() }

  if @states.size <= @slices or earlier.states.size <= @slices { return F64.infinity() }

  var change = 0.0
  for i in 0..n {
    var size = 0.0, moved = 0.0
    for boundary, state in @states {
      size = max(size, state[i].abs())
      moved = max(moved, (state[i] - earlier.states[boundary][i]).abs())
    }

    if moved > 0.0 { change = max(change, moved / size) }
  }

  change
}
