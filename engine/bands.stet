// Runs parareal's two halves at the same time, so that the other cores aren't idle during a sweep.
//
// A round's open slices are cut into *bands*, and the sweep takes one band at a time. Meanwhile the
// later bands take the accurate steps that they held back, and the earlier ones, which have their
// new starts, begin the next round. Each advances by the same number of steps, called the *lead*.

import parallel
import ./estimate { Estimate, NotFinite }
import ./plan as plans { Grid, Plan }
import ./rerun { Stretch }
import ./runge_kutta

// A package can't ask how many cores there are. The bands have about as many jobs as each other, so
// the jobs divide evenly among 2 or 4 cores even when there are few.
const band_count = 4

// A sweep with fewer coarse steps than this is over before it would pay to hand out work.
const min_overlapped_steps = 16_000

// The slices in `first_slice..end_slice`, and their states after `steps_done` accurate steps. There
// are fewer states than slices if the estimate stopped short.
type Band<n> {
  first_slice: Size = 0,
  end_slice: Size = 0,
  steps_done: Size = 0,
  states: List<[F64; n]> = [],
}

// How the work is arranged, which never changes the answer.
pub data Schedule { lead: Size, may_group: Bool }

// The schedule in which a band's lead takes one core about as long as sweeping it does.
pub fn schedule_for<n>(plan: Plan, may_group: Bool) -> Schedule {
  coarse_steps = plan.coarse_steps_per_slice
  if coarse_steps < min_overlapped_steps / plan.slices { return Schedule { lead: 0, may_group } }

  speedup = rerun.speedup<n>(plan.slices / band_count, may_group)
  lead = min(speedup * coarse_steps, plan.fine_steps_per_slice / (band_count - 1))
  Schedule { lead, may_group }
}

pub type Bands<n> { fine: Grid, coarse: Grid, schedule: Schedule, bands: [Band<n>; band_count] }

// Bands that have no states yet, so that their first sweep makes the forecast.
pub fn Bands.new<n>(plan: Plan, schedule: Schedule) -> Bands<n> {
  require schedule.lead <= plan.fine_steps_per_slice / (band_count - 1)

  var bands = [Band<n> {}; band_count]
  for place, edit band in bands { band.reset(place, 0, plan.slices) }
  Bands { fine: plans.fine_grid(plan), coarse: plans.coarse_grid(plan), schedule, bands }
}

// Empties the band, and gives it its share of the slices that are open after so many rounds. The
// shares are rounded up, so the first band has the slice that settles next. No band's end moves by
// more than one slice in a round, so sweeping its old slices finds all of its new starts.
fn Band.reset<n>(edit self, place: Size, rounds: Size, slices: Size) {
  require place < band_count, rounds <= slices

  @first_slice = rounds + ((slices - rounds) * place).ceil_div(band_count)
  @end_slice = rounds + ((slices - rounds) * (place + 1)).ceil_div(band_count)
  @steps_done = 0
  @states.clear()
}

// Runs the accurate integrator as far as the sweep needs in order to begin, and returns where it
// ends the first open slice. Each band holds back a lead for every band that's swept before it.
pub fn Bands.rerun<n>(
  edit self,
  rates: pure fn(F64, [F64; n]) -> [F64; n] uses nothing,
) -> [F64; n] {
  var steps: [Size; band_count] = [0; band_count]
  for place, band in @bands {
    steps[place] = @fine.steps_per_slice - band.steps_done - place * @schedule.lead
  }

  @advance(steps, rates)
  @bands[0].states[0]
}

// Sweeps the estimate to its end. Unless this is known to be the last sweep, it also begins the
// next round, on the cores that would have been idle.
pub fn Bands.sweep<n>(
  edit self,
  edit estimate: Estimate<n>,
  is_last: Bool,
  rates: pure fn(F64, [F64; n]) -> [F64; n] uses nothing,
) {
  claim estimate.slices == old estimate.slices and estimate.rounds == old estimate.rounds
  claim every k in 0..=estimate.rounds { identical(estimate.states[k], (old estimate.states)[k]) }

  (coarse, lead) = (@coarse, @schedule.lead)
  for place in 0..band_count {
    var band = replace(edit @bands[place], Band {})
    if lead > 0 {
      _ = parallel.both_complete(
        () => band.correct(edit estimate, coarse, rates),
        () => @advance([lead; band_count], rates),
      )
    } else {
      band.correct(edit estimate, coarse, rates)
    }

    band.reset(place, estimate.rounds, estimate.slices)
    if not is_last {
      band.states.extend(estimate.starts(band.first_slice, band.end_slice))
    }

    @bands[place] = band
  }
}

// Sweeps the estimate through the band's slices, apart from one that has just been settled.
fn Band.correct<n>(
  self,
  edit estimate: Estimate<n>,
  coarse: Grid,
  rates: pure fn(F64, [F64; n]) -> [F64; n] uses nothing,
) {
  while estimate.next_slice < min(@end_slice, estimate.states.size) {
    decreases @end_slice - estimate.next_slice

    slice = estimate.next_slice
    forecast = runge_kutta.cross_slice(coarse, slice, estimate.states[slice], rates)
    estimate.sweep_slice(forecast, @states.get(slice - @first_slice))
  }
}

// Advances each band by its number of steps, on all cores.
fn Bands.advance<n>(
  edit self,
  steps: [Size; band_count],
  rates: pure fn(F64, [F64; n]) -> [F64; n] uses nothing,
) {
  (grid, may_group) = (@fine, @schedule.may_group)
  @bands.parallel_each((place, edit band) => {
    stretch = Stretch {
      grid,
      first_slice: band.first_slice,
      steps_done: band.steps_done,
      steps: steps[place],
    }

    rerun.advance_slices(stretch, edit band.states, may_group, rates)
    band.steps_done += stretch.steps
  })
}
