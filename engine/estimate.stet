// The serial half of parareal: a forecast of the boundary states, and the sweep that corrects it.
// `cheap(slice, state)` is always the cheap integrator's state at the end of a slice.

// The start, or the accurate integrator's state at this boundary, holds a NaN or an infinity.
pub data NotFinite { boundary: Int }

NotFinite is Shown {
  fn text(self) -> LogLine { "the state at boundary {@boundary} isn't finite" }
}

pub fn is_finite<n>(state: [F64; n]) -> Bool { state.all(x => x.is_finite()) }

// The best guess so far at each boundary's state. The first `rounds` slices are *settled*: they end
// where the accurate integrator does. The later ones that have a starting state are *open*.
//
// It's corrected in place. A round settles one slice, and then sweeps through the others in order.
pub type Estimate<n> {
  pub readonly slices: Size,
  pub readonly rounds: Size,
  // These stop short where a guess isn't finite, and later rounds try again from there.
  pub readonly states: List<[F64; n]>,
  // The slice that the sweep has reached. The states after its start are still the last round's.
  pub readonly next_slice: Size,
  // Where the cheap integrator ended each slice, when it was last swept.
  forecasts: List<[F64; n]>,
  // The most that this round has moved each component.
  moved: [F64; n],
  // Whether this round began with a state at every boundary.
  was_whole: Bool,
}
  claim @rounds < @states.size <= @slices + 1
  claim @rounds <= @next_slice <= @slices
  claim every state in @states { is_finite(state) }

// A list that grows leaves its smaller copies behind, so room is made in advance. A longer history
// gets more as it needs it, since its forecast may blow up long before the end.
const max_reserved_boundaries = 1 << 16

// An estimate that has only its start. Sweeping it with no accurate ends makes the forecast.
pub fn Estimate.new<n>(slices: Size, start: [F64; n]) -> Estimate<n> fails NotFinite {
  claim fails == not is_finite(start)
  claim if succeeds {
    result.slices == slices and result.rounds == 0 and identical(result.states[0], start)
  }

  if not is_finite(start) { fail NotFinite { boundary: 0 } }

  var states = List<[F64; n]>(), forecasts = List<[F64; n]>()
  states.reserve(min(slices + 1, max_reserved_boundaries))
  forecasts.reserve(min(slices, max_reserved_boundaries))
  states.push(start)
  Estimate {
    slices,
    rounds: 0,
    states,
    next_slice: 0,
    forecasts,
    moved: [0.0; n],
    was_whole: false,
  }
}

// The starting states of the slices in `first..end` that have one.
pub fn Estimate.starts<n>(self, first: Size, end: Size) -> [[F64; n]] {
  require first <= end

  @states[min(first, @states.size)..min(end, @states.size)]
}

// Begins a round, given where the accurate integrator ends the first open slice. That slice began
// at a settled state, so its end is final. It's taken as it is, since adding a correction of zero
// would let in a forecast's NaN.
pub fn Estimate.settle<n>(edit self, accurate_end: [F64; n]) fails NotFinite {
  require @rounds < @slices

  claim fails == not is_finite(accurate_end)
  claim @slices == old @slices

  // What was settled stays as it was, and one more slice ends where the accurate integrator did.
  claim every k in 0..=old @rounds { identical(@states[k], (old @states)[k]) }
  claim if succeeds {
    @rounds == (old @rounds) + 1 and identical(@states[@rounds], accurate_end)
  }

  if not is_finite(accurate_end) { fail NotFinite { boundary: @rounds + 1 } }

  @was_whole = @states.size > @slices
  @moved = [0.0; n]
  move_boundary(edit @states, edit @moved, @rounds + 1, accurate_end)
  @rounds += 1
  @next_slice = @rounds
}

// Carries the cheap integrator on from `next_slice`, as far as the boundary `end`. It's corrected
// on as many of those slices as there are `accurate_ends`, which the accurate integrator reached
// from the last round's states.
pub fn Estimate.sweep<n>(
  edit self,
  end: Size,
  accurate_ends: [[F64; n]],
  cheap: pure fn(Size, [F64; n]) -> [F64; n] uses nothing,
) {
  require @next_slice <= end <= @slices

  claim @slices == old @slices and @rounds == old @rounds and @next_slice == end
  claim every k in 0..=@rounds { identical(@states[k], (old @states)[k]) }

  for slice in @next_slice..end {
    if slice >= @states.size { break }

    forecast = cheap(slice, @states[slice])
    @forecasts.grow_to(slice + 1, forecast)
    old_forecast = replace(edit @forecasts[slice], forecast)
    guess = if accurate_ends.get(slice - @next_slice) is some(accurate_end) {
      shifted(accurate_end, old_forecast, forecast)
    } else {
      forecast
    }

    if is_finite(guess) {
      move_boundary(edit @states, edit @moved, slice + 1, guess)
    } else {
      @states.truncate(slice + 1)
    }
  }

  @next_slice = end
}

// Gives a boundary its new state, or its first, and notes how far it moved.
inline fn move_boundary<n>(
  edit states: List<[F64; n]>,
  edit moved: [F64; n],
  boundary: Size,
  state: [F64; n],
) {
  require boundary <= states.size

  if boundary == states.size {
    states.push(state)
  } else {
    earlier = replace(edit states[boundary], state)
    for i in 0..n { moved[i] = max(moved[i], (state[i] - earlier[i]).abs()) }
  }
}

// Parareal's correction: moves an accurate end as far as the forecast has moved. The forecasts are
// subtracted first, so that wild ones can't round the accurate end away.
fn shifted<n>(accurate_end: [F64; n], old_forecast: [F64; n], forecast: [F64; n]) -> [F64; n] {
  var end = accurate_end
  for i in 0..n { end[i] += forecast[i] - old_forecast[i] }
  end
}

// The round's largest change in any component at any boundary, as a fraction of that component's
// largest size. It's infinite if the estimate stopped short, before the round or after it.
pub fn Estimate.change<n>(self) -> F64 {
  claim if @states.size <= @slices { result == F64.infinity() }

  if @states.size <= @slices or not @was_whole { return F64.infinity() }

  var sizes = [0.0; n]
  for state in @states {
    for i in 0..n { sizes[i] = max(sizes[i], state[i].abs()) }
  }

  var change = 0.0
  for i in 0..n {
    if @moved[i] > 0.0 { change = max(change, @moved[i] / sizes[i]) }
  }

  change
}

// Gives up the states without copying them, and frees the rest.
pub fn Estimate.into_states<n>(take self) -> List<[F64; n]> {
  claim identical(result, old @states)

  take @states
}
