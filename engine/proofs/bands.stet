// Where the bands stand at each point in a round.

part of bands

pub spec fn Bands.are_new<n>(self) -> Bool {
  every place, band in @bands {
    band.has_share(place, 0, @fine.slices) and band.steps_done == 0 and band.states.size == 0
  }
}

pub spec fn Bands.are_ready_to_sweep<n>(
  self,
  round: Int,
  rates: pure fn(F64, [F64; n]) -> [F64; n] uses nothing,
) -> Bool {
  @are_at(round, 0, false, rates)
}

// `round` is the one that has just been swept.
pub spec fn Bands.are_ready_to_rerun<n>(
  self,
  round: Int,
  rates: pure fn(F64, [F64; n]) -> [F64; n] uses nothing,
) -> Bool {
  @are_at(round, band_count, false, rates)
}

pub spec fn Bands.settled_slices<n>(self) -> Int { @bands[0].first_slice }

// The sweep of `round` has been through `swept` bands. Each of those has begun the next round,
// unless `is_last`, and has taken a lead for every band swept since. Each of the others is a lead
// short of its ends for every band that's still to be swept before it.
spec fn Bands.are_at<n>(
  self,
  round: Int,
  swept: Int,
  is_last: Bool,
  rates: pure fn(F64, [F64; n]) -> [F64; n] uses nothing,
) -> Bool {
  every place in 0..band_count {
    band = @bands[place]
    if place < swept {
      band.has_share(place, round, @fine.slices)
        and band.steps_done == (swept - 1 - place) * @schedule.lead
        and (is_last or band.reruns(@problem, round, rates))
    } else {
      // The forecast's bands have no states, so they needn't finish their steps.
      steps = band.steps_done + (place - swept) * @schedule.lead
      band.has_share(place, max(round - 1, 0), @fine.slices)
        and (steps == @fine.steps_per_slice or (round == 0 and steps < @fine.steps_per_slice))
        and band.reruns(@problem, round - 1, rates)
    }
  }
}

// Where a band's share of the slices begins, after so many rounds.
spec fn share_start(place: Int, rounds: Int, slices: Int) -> Int {
  rounds + ((slices - rounds) * place + band_count - 1) / band_count
}

spec fn Band.has_share<n>(self, place: Int, rounds: Int, slices: Int) -> Bool {
  @first_slice == share_start(place, rounds, slices)
    and @end_slice == share_start(place + 1, rounds, slices)
    and @end_slice <= slices
}

// The band has a state for each of its slices that had a guess after this round. It's where that
// slice's first `steps_done` accurate steps carry the guess.
spec fn Band.reruns<n>(
  self,
  problem: Problem<n>,
  round: Int,
  rates: pure fn(F64, [F64; n]) -> [F64; n] uses nothing,
) -> Bool {
  every slice in @first_slice..@end_slice {
    (offset, first_step) = (slice - @first_slice, slice * problem.fine.steps_per_slice)
    if problem.guess(round, slice, rates) is some(start) {
      offset < @states.size
        and identical(
          @states[offset],
          method.after_steps(problem.fine, first_step, @steps_done, start, rates),
        )
    } else {
      offset >= @states.size
    }
  }
}

// Each of the band's slices has taken its next steps.
spec fn Band.has_advanced<n>(
  self,
  before: Band<n>,
  grid: Grid,
  steps: Int,
  rates: pure fn(F64, [F64; n]) -> [F64; n] uses nothing,
) -> Bool {
  @first_slice == before.first_slice
    and @end_slice == before.end_slice
    and @steps_done == before.steps_done + steps
    and @states.size == before.states.size
    and every k in 0..@states.size {
      first = (@first_slice + k) * grid.steps_per_slice + before.steps_done
      identical(@states[k], method.after_steps(grid, first, steps, before.states[k], rates))
    }
}

proof fn still_reruns<n>(
  band: Band<n>,
  before: Band<n>,
  steps: Int,
  problem: Problem<n>,
  round: Int,
  rates: pure fn(F64, [F64; n]) -> [F64; n] uses nothing,
) {
  require steps >= 0,
    band.has_advanced(before, problem.fine, steps, rates),
    before.reruns(problem, round, rates)

  about band.has_advanced(before, problem.fine, steps, rates), before.reruns(problem, round, rates)
  claim band.reruns(problem, round, rates)
}
