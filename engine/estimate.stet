// The serial half of parareal: a forecast of the boundary states, and the sweep that corrects it.

part proofs/estimate

import ./finite { is_finite }
import ./method { Problem }

// The start, or the accurate integrator's state at this boundary, holds a NaN or an infinity.
pub data NotFinite { boundary: Int }

NotFinite is Shown {
  fn text(self) -> LogLine { "the state at boundary {@boundary} isn't finite" }
}

// The best guess so far at each boundary's state. The first `rounds` slices are *settled*: they end
// where the accurate integrator does. The later ones that have a starting state are *open*.
//
// It's corrected in place. A round settles one slice, and then sweeps through the others in order.
pub type Estimate<n> {
  pub readonly slices: Size,
  pub readonly rounds: Size,
  // These stop short where a guess isn't finite, and later rounds try again from there.
  pub readonly states: List<[F64; n]>,
  // The slice that the sweep has reached. The states after its start are still the last round's.
  pub readonly next_slice: Size,
  // Where the cheap integrator ended each slice, when it was last swept.
  pub readonly forecasts: List<[F64; n]>,
  // The most that this round has moved each component.
  moved: [F64; n],
  // Whether this round began with a state at every boundary.
  was_whole: Bool,
  // The states that this round began with. The forecast began with none.
  pub readonly earlier: ProofOnly<List<[F64; n]>>,
} where rounds < states.size <= slices + 1, rounds <= next_slice <= min(slices, states.size)
  claim every state in @states { method.is_finite(state) }
  claim @earlier.size <= @slices + 1 and @was_whole == (@earlier.size > @slices)
  // Unless the sweep has stopped short, the states ahead of it are the earlier ones, and it has
  // measured the moves behind it.
  claim if @next_slice < @states.size {
    @states.size == max(@earlier.size, @next_slice + 1)
      and every k in @next_slice + 1..@states.size { identical(@states[k], @earlier[k]) }
  }
  claim if @next_slice < @states.size and @was_whole {
    every i in 0..n {
      identical(@moved[i], method.largest_move(@earlier, @states, i, @next_slice + 1))
    }
  }

// A list that grows leaves its smaller copies behind, so room is made in advance. A longer history
// gets more as it needs it, since its forecast may blow up long before the end.
const max_reserved_boundaries = 1 << 16

// An estimate that has only its start. Sweeping it with no accurate ends makes the forecast.
pub fn Estimate.new<n>(slices: Size, start: [F64; n]) -> Estimate<n> fails NotFinite {
  claim fails == not method.is_finite(start)
  claim if fails NotFinite { boundary } { boundary == 0 }
  claim if succeeds {
    result.slices == slices
      and result.rounds == 0
      and identical(result.states[0], start)
      and result.next_slice == 0
      and result.earlier.size == 0
  }

  if not is_finite(start) { fail NotFinite { boundary: 0 } }

  var states = List<[F64; n]>(), forecasts = List<[F64; n]>()
  states.reserve(min(slices + 1, max_reserved_boundaries))
  forecasts.reserve(min(slices, max_reserved_boundaries))
  states.push(start)
  Estimate {
    slices,
    rounds: 0,
    states,
    next_slice: 0,
    forecasts,
    moved: [0.0; n],
    was_whole: false,
    earlier: proof_only([]),
  }
}

// The starting states of the slices in `first..end` that have one.
pub fn Estimate.starts<n>(self, first: Size, end: Size) -> [[F64; n]] {
  require first <= end

  claim result.size == min(end, @states.size) - min(first, @states.size)
  claim every k in 0..result.size { identical(result[k], @states[first + k]) }

  @states[min(first, @states.size)..min(end, @states.size)]
}

// Begins a round, given where the accurate integrator ends the first open slice. That slice began
// at a settled state, so its end is final. It's taken as it is, since adding a correction of zero
// would let in a forecast's NaN.
pub fn Estimate.settle<n>(edit self, accurate_end: [F64; n]) fails NotFinite {
  require @rounds < @slices

  claim fails == not method.is_finite(accurate_end)
  claim if fails NotFinite { boundary } { boundary == old @rounds + 1 }
  claim @slices == old @slices

  // What was settled stays as it was, and one more slice ends where the accurate integrator did.
  claim every k in 0..=old @rounds { identical(@states[k], (old @states)[k]) }
  claim if succeeds {
    @rounds == (old @rounds) + 1 and identical(@states[@rounds], accurate_end)
  }

  claim if succeeds {
    @next_slice == @rounds
      and identical(@earlier, old @states)
      and identical(@forecasts, old @forecasts)
  }

  if not is_finite(accurate_end) { fail NotFinite { boundary: @rounds + 1 } }

  @earlier = proof_only(@states)
  @was_whole = @states.size > @slices
  @moved = [0.0; n]
  move_boundary(edit @states, edit @moved, @rounds + 1, accurate_end)
  @rounds += 1
  @next_slice = @rounds
  proof unchanged_states_have_not_moved(@earlier, @states, @rounds)
}

// Sweeps through `next_slice`, given where the cheap integrator now ends it. That's corrected if
// there's an `accurate_end`, which the accurate integrator reached from the last round's state.
pub inline fn Estimate.sweep_slice<n>(edit self, forecast: [F64; n], accurate_end: [F64; n]?) {
  require @next_slice < min(@slices, @states.size)

  spec slice = old @next_slice
  claim @slices == old @slices and @rounds == old @rounds and @next_slice == slice + 1
  claim identical(@earlier, old @earlier)
  claim @states.size > slice and every k in 0..=slice { identical(@states[k], (old @states)[k]) }
  claim {
    guess = if accurate_end is some(end) {
      method.corrected(end, (old @forecasts).get(slice) else forecast, forecast)
    } else {
      forecast
    }

    identical(@states.get(slice + 1), if method.is_finite(guess) { guess } else { none })
  }

  claim @forecasts.size == max(old @forecasts.size, slice + 1)
    and identical(@forecasts[slice], forecast)
  claim every k in 0..old @forecasts.size {
    k == slice or identical(@forecasts[k], (old @forecasts)[k])
  }

  @forecasts.grow_to(@next_slice + 1, forecast)
  old_forecast = replace(edit @forecasts[@next_slice], forecast)
  guess = if accurate_end is some(end) { shifted(end, old_forecast, forecast) } else { forecast }

  @next_slice += 1
  if is_finite(guess) {
    move_boundary(edit @states, edit @moved, @next_slice, guess)
  } else {
    @states.truncate(@next_slice)
  }
}

// Gives a boundary its new state, or its first, and notes how far it moved.
inline fn move_boundary<n>(
  edit states: List<[F64; n]>,
  edit moved: [F64; n],
  boundary: Size,
  state: [F64; n],
) {
  require boundary <= states.size

  claim states.size == max(old states.size, boundary + 1) and identical(states[boundary], state)
  claim every k in 0..old states.size { k == boundary or identical(states[k], (old states)[k]) }
  claim if boundary < old states.size {
    every i in 0..n {
      identical(moved[i], max((old moved)[i], (state[i] - (old states)[boundary][i]).abs()))
    }
  }

  if boundary == states.size {
    states.push(state)
  } else {
    earlier = replace(edit states[boundary], state)
    for i in 0..n { moved[i] = max(moved[i], (state[i] - earlier[i]).abs()) }
  }
}

// Parareal's correction: moves an accurate end as far as the forecast has moved. The forecasts are
// subtracted first, so that wild ones can't round the accurate end away. If both blew up, there's
// nothing to go by, and stopping short would leave every later slice waiting for this one to
// settle.
fn shifted<n>(accurate_end: [F64; n], old_forecast: [F64; n], forecast: [F64; n]) -> [F64; n] {
  claim identical(result, method.corrected(accurate_end, old_forecast, forecast))

  if not is_finite(old_forecast) and not is_finite(forecast) { return accurate_end }

  var end = accurate_end
  for i in 0..n { end[i] += forecast[i] - old_forecast[i] }
  end
}

// The round's largest change in any component at any boundary, as a fraction of that component's
// scale, or else of its largest size. It's infinite if the estimate stopped short, before the round
// or after it.
internal fn Estimate.change<n>(self, scales: [F64?]) -> F64 {
  proved require @is_swept_to(@slices)
  claim identical(
    result,
    if min(@earlier.size, @states.size) > @slices {
      method.change_between(@earlier, @states, scales, n)
    } else {
      F64.infinity()
    },
  )

  if @states.size <= @slices or not @was_whole { return F64.infinity() }

  var sizes = [0.0; n]
  for k, state in @states {
    invariant every i in 0..n { identical(sizes[i], method.largest_size(@states, i, k)) }

    for i in 0..n { sizes[i] = max(sizes[i], state[i].abs()) }
  }

  var change = 0.0
  for i in 0..n {
    invariant identical(change, method.change_between(@earlier, @states, scales, i))

    scale = if i < scales.size { scales[i] } else { none }
    if @moved[i] > 0.0 { change = max(change, @moved[i] / (scale else sizes[i])) }
  }

  change
}

// Gives up the states without copying them, and frees the rest.
pub fn Estimate.into_states<n>(take self) -> List<[F64; n]> {
  claim result.size == old @states.size
  claim identical(result, old @states)

  take @states
}
