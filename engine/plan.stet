// Cuts a stretch of time into slices, and each slice into steps. Nothing here depends on the
// machine.

// A step is located by a float that counts half steps too, and past this that would round.
pub const max_steps = 1 << 52

// A plan that's made from totals has this many slices, if it has the steps for them. More would
// keep more cores busy, but each slice costs memory, and may cost a round. Counting the machine's
// own cores would give each machine different boundaries and answers.
const max_chosen_slices = 256

pub type Count = Int where 1 <= it <= max_steps

// A grid's steps are numbered from 0, through all of its slices.
pub type StepNumber = Int where 0 <= it <= max_steps

// The equal steps that one integrator takes through the whole history.
pub data Grid {
  start_time: F64,
  end_time: F64,
  step_size: F64,
  slices: Count,
  steps_per_slice: Count,
} where slices * steps_per_slice <= max_steps

// How many steps come before a slice.
pub fn Grid.steps_before(self, slice: Size) -> StepNumber {
  require slice <= @slices

  slice * @steps_per_slice
}

// The time after a number of steps. It isn't a running total, so it's the same wherever a run
// began.
pub inline fn Grid.time_after(self, steps: F64) -> F64 { steps.mul_add(@step_size, @start_time) }

// The time of the point that so many whole steps lead to. The steps may fall short of the end by
// rounding, but the last point doesn't.
pub inline fn Grid.time_of(self, point: StepNumber) -> F64 {
  if point == @steps_before(@slices) { @end_time } else { @time_after(F64(point)) }
}

// Whether `time` comes after `other` in the run's direction, which may be backward.
pub inline fn Grid.is_past(self, time: F64, other: F64) -> Bool {
  if @start_time <= @end_time { time > other } else { time < other }
}

pub type PlanError = time_not_finite | count_below_one | too_many_steps

PlanError is Shown {
  fn text(self) -> LogLine {
    match self {
      :time_not_finite => "the start time, the end time and their difference must be finite"
      :count_below_one => "a plan needs at least one slice, and one step of each kind in a slice"
      :too_many_steps => "a plan can have at most 2^52 steps of each kind"
    }
  }
}

pub type Plan {
  pub readonly start_time: F64,
  pub readonly end_time: F64,
  pub readonly slices: Count,
  pub readonly fine_steps_per_slice: Count,
  pub readonly coarse_steps_per_slice: Count,
} where slices * fine_steps_per_slice <= max_steps, slices * coarse_steps_per_slice <= max_steps

// Plans a history in slices of equal length. The accurate integrator crosses each one in
// `fine_steps_per_slice` steps, and the cheap one in `coarse_steps_per_slice`.
pub fn Plan.new(
  start_time: F64,
  end_time: F64,
  slices: Int,
  fine_steps_per_slice: Int,
  coarse_steps_per_slice: Int,
) -> Plan fails PlanError {
  spec is_finite = (end_time - start_time).is_finite()
  spec has_counts = min(slices, min(fine_steps_per_slice, coarse_steps_per_slice)) >= 1

  // A plan is refused only for the reasons that its errors give.
  claim succeeds
    == (is_finite
      and has_counts
      and slices * max(fine_steps_per_slice, coarse_steps_per_slice) <= 1 << 52)

  // Of several reasons, the first in this order is given.
  claim if fails :time_not_finite { not is_finite }
  claim if fails :count_below_one { is_finite and not has_counts }
  claim if fails :too_many_steps { is_finite and has_counts }

  claim if succeeds {
    identical((result.start_time, result.end_time), (start_time, end_time))
      and result.slices == slices
      and result.fine_steps_per_slice == fine_steps_per_slice
      and result.coarse_steps_per_slice == coarse_steps_per_slice
  }

  if not (end_time - start_time).is_finite() { fail :time_not_finite }
  if slices < 1 or fine_steps_per_slice < 1 or coarse_steps_per_slice < 1 { fail :count_below_one }
  if max(fine_steps_per_slice, coarse_steps_per_slice) > max_steps / slices { fail :too_many_steps }

  Plan { start_time, end_time, slices, fine_steps_per_slice, coarse_steps_per_slice }
}

// Plans a history from its total numbers of steps, in 256 slices, or the smaller total if that's
// less. Each total is shared equally among the slices, rounded up to whole steps.
pub fn Plan.from_totals(start_time: F64, end_time: F64, fine_steps: Int, coarse_steps: Int) -> Plan
    fails PlanError {
  spec is_finite = (end_time - start_time).is_finite()
  spec wanted_slices = min(min(fine_steps, coarse_steps), 256)
  claim if succeeds {
    is_finite
      and identical((result.start_time, result.end_time), (start_time, end_time))
      and result.slices == wanted_slices
  }

  // No step that was asked for is lost, and each slice gains less than one.
  claim if succeeds {
    0 <= result.slices * result.fine_steps_per_slice - fine_steps < result.slices
      and 0 <= result.slices * result.coarse_steps_per_slice - coarse_steps < result.slices
  }

  // It's refused for the same reasons as a plan that's counted, and in the same order.
  spec has_counts = min(fine_steps, coarse_steps) >= 1
  claim if fails :time_not_finite { not is_finite }
  claim if fails :count_below_one { is_finite and not has_counts }
  claim if fails :too_many_steps {
    is_finite
      and has_counts
      and wanted_slices * max(fine_steps, coarse_steps).ceil_div(wanted_slices) > 1 << 52
  }

  // A total below 1 gets one slice, so that it reaches `Plan.new` as it is, and is refused there.
  slices = min(fine_steps, coarse_steps).clamp(1, max_chosen_slices)
  Plan.new(start_time, end_time, slices, fine_steps.ceil_div(slices), coarse_steps.ceil_div(slices))
}

// The time of a boundary. Boundary 0 is the start, and slice k runs from boundary k to k + 1.
pub fn Plan.boundary_time(self, boundary: Int) -> F64 {
  require 0 <= boundary <= @slices

  grid = fine_grid(self)
  grid.time_of(grid.steps_before(boundary))
}

pub fn fine_grid(plan: Plan) -> Grid {
  claim result.slices == plan.slices and result.steps_per_slice == plan.fine_steps_per_slice
  claim identical(result.end_time, plan.end_time)

  grid_of(plan, plan.fine_steps_per_slice)
}

pub fn coarse_grid(plan: Plan) -> Grid {
  claim result.slices == plan.slices and result.steps_per_slice == plan.coarse_steps_per_slice

  grid_of(plan, plan.coarse_steps_per_slice)
}

fn grid_of(plan: Plan, steps_per_slice: Count) -> Grid {
  require plan.slices * steps_per_slice <= max_steps

  claim result.slices == plan.slices and result.steps_per_slice == steps_per_slice
  claim identical(result.end_time, plan.end_time)

  (start_time, end_time, slices) = (plan.start_time, plan.end_time, plan.slices)
  span = end_time - start_time
  steps = F64(slices * steps_per_slice)

  // Rounding can put the last step just past the end, where a model may have no answer. The step
  // was only rounded twice, so this takes a pass or two. Taking 1 from a positive float's bits
  // gives the next smaller float.
  var length_bits = (span / steps).abs().bits()
  loop {
    decreases length_bits

    step_size = F64.from_bits(length_bits).copysign(span)
    grid = Grid { start_time, end_time, step_size, slices, steps_per_slice }
    if length_bits == 0 or not grid.is_past(grid.time_after(steps), end_time) { return grid }
    length_bits -= 1
  }
}
