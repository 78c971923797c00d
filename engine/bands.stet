// Runs parareal's two halves at the same time, so that the other cores aren't idle during a sweep.
//
// A round's open slices are cut into *bands*, and the sweep takes one band at a time. Meanwhile the
// later bands take the accurate steps that they held back, and the earlier ones, which have their
// new starts, begin the next round. Each advances by the same number of steps, called the *lead*.

part proofs/bands

import parallel
import ./estimate { Estimate, NotFinite }
import ./method { Problem }
import ./plan as plans { Grid, Plan }
import ./rerun { Stretch }
import ./runge_kutta

// A package can't ask how many cores there are. The bands have about as many jobs as each other, so
// the jobs divide evenly among 2 or 4 cores even when there are few.
const band_count = 4

// A sweep with fewer coarse steps than this is over before it would pay to hand out work.
const min_overlapped_steps = 16_000

// The slices in `first_slice..end_slice`, and their states after `steps_done` accurate steps. There
// are fewer states than slices if the estimate stopped short.
type Band<n> {
  first_slice: Size = 0,
  end_slice: Size = 0,
  steps_done: Size = 0,
  states: List<[F64; n]> = [],
} where first_slice + states.size <= end_slice

// How the work is arranged, which never changes the answer.
pub data Schedule { lead: Size, may_group: Bool }

// The schedule in which a band's lead takes one core about as long as sweeping it does.
pub fn schedule_for<n>(plan: Plan, may_group: Bool) -> Schedule {
  claim result.lead <= plan.fine_steps_per_slice / (band_count - 1)

  coarse_steps = plan.coarse_steps_per_slice
  if coarse_steps < min_overlapped_steps / plan.slices { return Schedule { lead: 0, may_group } }

  speedup = rerun.speedup<n>(plan.slices / band_count, may_group)
  lead = min(speedup * coarse_steps, plan.fine_steps_per_slice / (band_count - 1))
  Schedule { lead, may_group }
}

pub type Bands<n> {
  pub readonly fine: Grid,
  coarse: Grid,
  schedule: Schedule,
  bands: [Band<n>; band_count],
  pub readonly problem: ProofOnly<Problem<n>>,
}
  where coarse.slices == fine.slices,
    schedule.lead * (band_count - 1) <= fine.steps_per_slice,
    bands.all(band => band.end_slice <= fine.slices)
  claim identical(@fine, @problem.fine) and identical(@coarse, @problem.coarse)

// Bands that have no states yet, so that their first sweep makes the forecast. Only proofs read the
// start.
pub fn Bands.new<n>(plan: Plan, _start: [F64; n], schedule: Schedule) -> Bands<n> {
  require schedule.lead <= plan.fine_steps_per_slice / (band_count - 1)

  claim result.fine.slices == plan.slices
  claim identical(result.problem, method.problem_of(plan, _start)) and result.are_new()

  var bands = [Band<n> {}; band_count]
  for place, edit band in bands { band.reset(place, 0, plan.slices) }
  (fine, coarse) = (plans.fine_grid(plan), plans.coarse_grid(plan))
  Bands {
    fine,
    coarse,
    schedule,
    bands,
    problem: proof_only(Problem { fine, coarse, start: _start }),
  }
}

// Empties the band, and gives it its share of the slices that are open after so many rounds. The
// shares are rounded up, so the first band has the slice that settles next. No band's end moves by
// more than one slice in a round, so sweeping its old slices finds all of its new starts.
fn Band.reset<n>(edit self, place: Size, rounds: Size, slices: Size) {
  require place < band_count, rounds <= slices

  claim @end_slice <= slices and @steps_done == 0 and @states.size == 0
  claim @has_share(place, rounds, slices)

  @first_slice = rounds + ((slices - rounds) * place).ceil_div(band_count)
  @end_slice = rounds + ((slices - rounds) * (place + 1)).ceil_div(band_count)
  @steps_done = 0
  @states.clear()
}

// Runs the accurate integrator as far as the sweep needs in order to begin, and returns where it
// ends the first open slice. Each band holds back a lead for every band that's swept before it.
internal fn Bands.rerun<n>(
  edit self,
  rates: pure fn(F64, [F64; n]) -> [F64; n] uses nothing,
) -> [F64; n] {
  spec round = (old self).settled_slices() + 1
  proved require @are_ready_to_rerun(round - 1, rates), round <= @problem.fine.slices
  claim identical(@problem, old @problem) and @are_ready_to_sweep(round, rates)
  claim identical(result, @problem.serial_state(round, rates))

  var steps: [Size; band_count] = [0; band_count]
  for place, band in @bands {
    held_back = place * @schedule.lead
    steps[place] = Size.of(@fine.steps_per_slice - band.steps_done - held_back) else out_of_step()
  }

  // The first open slice began at the serial run's state.
  prove identical(
    @problem.guess(round - 1, round - 1, rates),
    @problem.serial_state(round - 1, rates),
  )
  @advance(steps, rates)
  prove every band in @bands { band.reruns(@problem, round - 1, rates) }
  @bands[0].states.first() else out_of_step()
}

// Sweeps the estimate to its end. Unless this is known to be the last sweep, it also begins the
// next round, on the cores that would have been idle.
internal fn Bands.sweep<n>(
  edit self,
  edit estimate: Estimate<n>,
  is_last: Bool,
  rates: pure fn(F64, [F64; n]) -> [F64; n] uses nothing,
) {
  require estimate.slices == @fine.slices

  proved require @are_ready_to_sweep(estimate.rounds, rates)
  proved require estimate.follows(@problem, rates), estimate.next_slice == estimate.rounds
  claim identical(@problem, old @problem)
  claim estimate.slices == old estimate.slices and estimate.rounds == old estimate.rounds
  claim estimate.follows(@problem, rates) and estimate.is_swept_to(estimate.slices)
  claim is_last or @are_ready_to_rerun(estimate.rounds, rates)

  (coarse, lead, problem) = (@coarse, @schedule.lead, @problem)
  for place in 0..band_count {
    // The sweep has reached this band's first slice.
    invariant estimate.is_swept_to(share_start(place, max(estimate.rounds - 1, 0), estimate.slices))
    invariant @are_at(estimate.rounds, place, is_last, rates) and @schedule.lead == lead

    var band = replace(edit @bands[place], Band {})
    if lead > 0 {
      _ = parallel.both_complete(
        () => band.correct(edit estimate, coarse, problem, rates),
        () => @advance([lead; band_count], rates),
      )
    } else {
      band.correct(edit estimate, coarse, problem, rates)
    }

    band.reset(place, estimate.rounds, estimate.slices)
    if not is_last { band.begin(estimate, problem, rates) }

    @bands[place] = band
  }
}

// Takes the starting states of the band's slices.
fn Band.begin<n>(
  edit self,
  estimate: Estimate<n>,
  problem: ProofOnly<Problem<n>>,
  rates: pure fn(F64, [F64; n]) -> [F64; n] uses nothing,
) {
  require @states.size == 0

  proved require @end_slice <= estimate.slices, @steps_done == 0
  proved require estimate.follows(problem, rates), estimate.is_swept_to(@end_slice - 1)
  claim @first_slice == old @first_slice and @end_slice == old @end_slice and @steps_done == 0
  claim @reruns(problem, estimate.rounds, rates)

  proof if estimate.next_slice == estimate.states.size {
    method.guesses_stop(problem, estimate.rounds, estimate.next_slice, estimate.slices, rates)
  }

  @states.extend(estimate.starts(@first_slice, @end_slice))
}

// Sweeps the estimate through the band's slices, apart from one that has just been settled.
fn Band.correct<n>(
  self,
  edit estimate: Estimate<n>,
  coarse: Grid,
  problem: ProofOnly<Problem<n>>,
  rates: pure fn(F64, [F64; n]) -> [F64; n] uses nothing,
) {
  require @end_slice <= min(estimate.slices, coarse.slices)

  proved require identical(coarse, problem.coarse)
  proved require estimate.follows(problem, rates), estimate.is_swept_to(@first_slice)
  proved require @reruns(problem, estimate.rounds - 1, rates)
  proved require estimate.rounds == 0 or @steps_done == problem.fine.steps_per_slice
  claim estimate.slices == old estimate.slices and estimate.rounds == old estimate.rounds
  claim estimate.follows(problem, rates) and estimate.is_swept_to(@end_slice)

  while estimate.next_slice < min(@end_slice, estimate.states.size) {
    invariant estimate.follows(problem, rates) and estimate.is_swept_to(@first_slice)
    decreases @end_slice - estimate.next_slice

    slice = estimate.next_slice
    forecast = runge_kutta.cross_slice(coarse, slice, estimate.states[slice], rates)
    estimate.sweep_slice(forecast, @states.get(slice - @first_slice))
    prove identical(
      estimate.states.get(slice + 1),
      problem.guess(estimate.rounds, slice + 1, rates),
    )
  }
}

// Advances each band by its number of steps, on all cores.
fn Bands.advance<n>(
  edit self,
  steps: [Size; band_count],
  rates: pure fn(F64, [F64; n]) -> [F64; n] uses nothing,
) {
  proved require every place, band in @bands {
    band.steps_done + steps[place] <= @fine.steps_per_slice
  }

  claim identical(self, Bands { ..old self, bands: @bands })
  claim every place in 0..band_count {
    @bands[place].has_advanced((old @bands)[place], @fine, steps[place], rates)
  }

  (grid, may_group) = (@fine, @schedule.may_group)
  @bands.parallel_each((place, edit band) => band.advance(grid, steps[place], may_group, rates))
}

// Takes more steps in each of the band's slices.
fn Band.advance<n>(
  edit self,
  grid: Grid,
  steps: Size,
  may_group: Bool,
  rates: pure fn(F64, [F64; n]) -> [F64; n] uses nothing,
) {
  require @end_slice <= grid.slices

  proved require @steps_done + steps <= grid.steps_per_slice
  claim @has_advanced(old self, grid, steps, rates)

  if @steps_done + steps > grid.steps_per_slice { out_of_step() }
  stretch = Stretch { grid, first_slice: @first_slice, steps_done: @steps_done, steps }
  rerun.advance_slices(stretch, edit @states, may_group, rates)
  @steps_done += steps
}

// This is proved never to be called. A user's build doesn't repeat that proof, so it keeps the
// checks that lead here.
fn out_of_step() -> never {
  proved require false

  panic("the bands are out of step with the sweep")
}
