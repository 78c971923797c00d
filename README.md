# parareal

Follows a pulsating star, or any model of your own, through a long history on all of a machine's cores. The answer is the same, bit for bit, on any number of threads.

The history is cut into slices. A cheap integrator forecasts the state at each boundary, an accurate one reruns the slices concurrently, and a serial sweep corrects the forecast. Those rounds repeat until the changes fall below a tolerance. Both integrators are fourth-order Runge-Kutta, with long steps and with short ones. Only boundary states are kept.

## Using it
Add the package to your project with `stet add PATH/TO/THIS/FOLDER stars/parareal`.

```stet
import stars/parareal { Options, Plan, Star }

fn main() {
  star = Star {}
  plan = Plan.from_totals(
    start_time: 0.0,
    end_time: 30_000.0,  // About 4,600 cycles.
    fine_steps: 50_000_000,
    coarse_steps: 300_000,
  )

  options = Options { tolerance: 1e-9, max_rounds: 20 }
  match parareal.integrate(plan, Star.nudged(0.01), (_, state) => star.rates(state), options) {
    :converged(history) => {
      [radius, _, _] = history.states[plan.slices]
      Console.print("radius {radius.to_fixed(6)}, after {history.rounds} rounds")
    }
    :stopped_early(history) => Console.print("not converged: still moving by {history.last_change}")
  }
}
```

A model is a function from the time and a state to the state's rates of change. A state is an array of F64, of any fixed size. So a driven spring is:

```stet
outcome = parareal.integrate(plan, [1.0, 0.0], (time, state) => {
  [position, velocity] = state
  [velocity, (0.7 * time).cos() - position - 0.1 * velocity]
})
```

| Name | What it is |
|-|-|
| `Plan.from_totals(start_time, end_time, fine_steps, coarse_steps)` | A plan whose slices are chosen for you. It fails with a `PlanError` for a time that isn't finite, a count below 1, or more than 2^52 steps of either kind once they're rounded up, in that order. |
| `Plan.new(start_time, end_time, slices, fine_steps_per_slice, coarse_steps_per_slice)` | A plan whose slices you count. It fails in the same ways. You can read those five fields from any plan. |
| `integrate(plan, start, rates, options, scales)` | The last two may be left out. Returns `:converged(history)` or `:stopped_early(history)`. It fails with `NotFinite` if its rounds get as far as a boundary where the serial run has a NaN or an infinity. That takes a round for each slice before it, and a run that stops sooner may return a shorter history. |
| `integrate_serially(plan, start, rates)` | The accurate integrator's boundary states, found on one core. |
| `states_at(plan, states, rates, times)` | The state at each of your times, from a history's states or the serial run's. |
| `find_cycles(plan, states, rates, quantity, level)` | Each `Cycle` of a quantity, with its `rise_time`, `period`, `lowest`, `highest` and `time_of_highest`. |
| `Options` | `tolerance` (1e-9, and 0.0 runs every round), `max_rounds` (none) and `may_group_slices` (true). |
| `History` | The boundaries' `times` and `states`, the number of `rounds`, and the `last_change`. |
| `Star` | A one-shell star, whose state is `[radius, velocity, heat]`. models/star.stet has its equations. |

A round's change is the most that it moved any component at any boundary, as a fraction of that component's scale, if you gave one, or else of its largest size in the history. The tolerance limits that change. It isn't a bound on the error, and says nothing of whether the fine steps are short enough.

**A converged history can be wrong where a pulsation is faint** against its component's largest size or scale, and everywhere after that if it grows again. A run can't tell a faint pulsation from rounding for certain. So with too few coarse steps, it can lose one that dies down and comes back, or a small tremor on a large value, and still be `:converged`.
- **A rule of thumb:** Use about 60 coarse steps a cycle. With 6, runs have lost their pulsation altogether.
- **A cheap check:** Run again with twice the coarse steps, and compare what you'll use, whether that's the states or the cycles. If they differ, don't trust the first run.

Neither is a guarantee, and two runs can lose the same pulsation. To be sure, compare with `integrate_serially`.

Your model is also asked about states that are only guesses, so have it return NaN, and not panic, for one that it can't handle. Runge-Kutta doesn't suit a stiff model.

States are kept on the stack, so the largest that you can run and read depends on the kind of build.

| Build | Components |
|-|-|
| A development build, as from `stet run` or `stet build --dev` | 400,000 |
| An ordinary build, from `stet build` or `stet release` | 750,000 |

Those limits are for a model whose only array is the rates that it returns, such as a decay or a diffusion. They leave little to spare, so expect less if your model, your quantity or the calling code keeps large arrays besides that and the start. A state that doesn't fit stops the program with "Depth".

### How the slices are chosen
`Plan.from_totals` makes 256 slices. It doesn't count your machine's cores, so you get the same plan and the same answers on any number of them. A slice needs a step of each kind, so if the smaller total is below 256, it's the number of slices.

Each total is shared equally among the slices, rounded up to whole steps. So you get at least the steps that you asked for, and less than one more for each slice. The first example has 195,313 fine steps and 1,172 coarse ones in each slice. The result is an ordinary plan, just as if you'd given those counts to `Plan.new`.

You may do better to count the slices yourself, with `Plan.new`:
- **More, on a machine with many cores.** A core runs up to 16 slices at once, so 256 of them may give work to only 16 cores. "Speed" says how many to use. That follows from how the work is shared, and nothing has been timed on more than four cores.
- **Fewer, for a large state.** A run keeps about three states for each slice. With 256 slices, that's 6 KB for each component, or 130 MB for 20,000 of them.
- **Fewer, for a run that takes many rounds,** as with a tolerance of 0.0, or a star that grows from a tremor, has little friction or is stuck. There can be a round for each slice, and the serial run may then be faster still.

These are median times on four cores, from 0 to 31,415.9, with 50 million fine steps, 320,000 coarse ones and the default options. The nudge is 0.01 unless it's given.

| Star | From totals | In 64 slices | Serial run |
|-|-|-|-|
| The usual one | 5 rounds, 0.3 s | 5 rounds, 0.3 s | 1.7 s |
| `heat_exchange: 0.001`, nudged by 1e-9 | 75 rounds, 3.6 s | 22 rounds, 1.3 s | 1.6 s |
| `friction: 0.02` | 256 rounds, 4.1 s | 64 rounds, 2.8 s | 1.7 s |
| The doomed one, under "When a run is stuck" | Fails after 7.1 s | Fails after 4.7 s | Fails after 1.5 s |

### The light curve and its cycles
You don't need more slices to see between the boundaries. Pass a history's states, with the plan and the model that it was run with.

```stet
import stars/parareal { Plan, Star }

fn rates(_time: F64, state: [F64; 3]) -> [F64; 3] { Star {}.rates(state) }

fn light(_time: F64, state: [F64; 3]) -> F64 { Star.luminosity(state) }

fn main() {
  plan = Plan.new(0.0, 31_415.9, 1000, 50_000, 320)
  :converged(history) = parareal.integrate(plan, Star.nudged(0.01), rates) else {
    Console.print("not converged")
    return
  }

  times = [20_000.5, 7.85, 31_410.62]
  for k, state in parareal.states_at(plan, history.states, rates, times) {
    Console.print("light {light(times[k], state).to_fixed(4)} at {times[k]}")
  }

  for cycle in parareal.find_cycles(plan, history.states, rates, light, level: 1.0) {
    range = "{cycle.lowest.to_fixed(4)} to {cycle.highest.to_fixed(4)}"
    Console.print("period {cycle.period.to_fixed(4)}, light {range}")
  }
}
```

Both calls read the history's *trace*, which has a point at the start and after each fine step, up to the history's last boundary. At a boundary, the point is the history's own time and state. Inside a slice, it's where accurate steps lead from the state at that slice's start. "First", "next", "last" and "past" follow the run's direction, which may be backward. The history may be converged, stopped early or short, or the serial run's states.

**The trace jumps at boundaries that aren't settled.** After k rounds, only the first k slices are. Past those, a slice's steps needn't lead to the next boundary's state. In a history that stopped early the jumps can be large, and one can add a rise, hide one, or be a cycle's lowest or highest point. A history that converged without running every round has them too. The serial run has none.

**A converged history's jumps are small only against each component's largest size or scale,** since that's what the tolerance measures by. They can be as large as what's left of a faint pulsation. There the history can be wrong, with false or missing cycles, and so can everything after it if the pulsation grows again. With 8 coarse steps a cycle, a dying spring gained several false cycles. So use about 60 coarse steps a cycle, and check by running again with twice the coarse steps and comparing the cycles. Neither is a guarantee.

`states_at` takes times in any order, with repeats, and answers in your order.
- A time takes the last point that isn't past it. If it's that point's time, you get exactly that point's state, and otherwise one shorter accurate step leads from there to your time.
- It fails with `TimeOutside`, before any step, for a time that isn't finite or is outside the history. Otherwise it fails with `StateNotFinite` if a state that you'd get isn't finite. Each has the `index` and `time` of the first such entry.
- Many times in one slice cost one pass through it, and a slice with none costs no steps.

`find_cycles` takes a quantity, which is a function of the time and the state, and a finite level.
- A *rise* is where one point's value is below the level and the next one's is at or above it. Its time is where the straight line between them meets the level.
- A cycle runs from one rise to the next. Its points begin with the upper point of its own rise, and end with the lower point of the next. What comes before the first rise or after the last isn't a cycle.
- A period is never negative. If several points are highest, `time_of_highest` is the first one's.
- It fails with `PointNotFinite`, which has the `time` of the first point whose state or value isn't finite.

Both share the slices among all cores. Their memory grows with the slices, times and cycles, and never with the steps.

### Giving a scale
A scale is in its component's own units, and a move matters if it's at least the tolerance times the scale. Give one where a component's size is a poor guide:
- **A component that's little more than rounding** never settles against its own size, so every round is run. Give it the size that it would have if it mattered.
- **A small tremor on a large value** is overlooked. Give a scale that's small enough for the tremor to count. One of 1e-10 on a value of 1 can be missed at the default tolerance, and caught with a scale of 0.001.

This star barely moves. With a scale for its velocity it takes 2 rounds, and without one it takes all 1,000.

```stet
import stars/parareal { Plan, Star }

fn main() {
  star = Star { heat_exchange: -0.0001 }
  plan = Plan.new(0.0, 31_415.9, 1000, 50_000, 320)

  start = Star.nudged(1e-8)
  scales = [none, 1.0, none]  // For the radius, the velocity and the heat.
  match parareal.integrate(plan, start, (_, state) => star.rates(state), scales: scales) {
    :converged(history) => Console.print("converged in {history.rounds} rounds")
    :stopped_early(_) => Console.print("not converged")
  }
}
```

`scales` is a `[F64?]` with an entry for each component, or with no entries. Each scale must be finite and above zero. Scales decide only when a run stops: after the same number of rounds, the states are the same with any scales or none.

### When a run is stuck
A run never finishes serially by itself, since nothing tells a stuck run from a slow one for certain. Each round goes on settling one slice, so a history that blows up in slice 892 takes 892 rounds to fail. To find out sooner, limit the rounds, and do the serial run if they weren't enough.

```stet
import stars/parareal { Options, Plan, Star }

// Late in its history, this star's friction turns into a push, and it flies apart.
fn doomed_star(time: F64, state: [F64; 3]) -> [F64; 3] {
  Star { friction: if time < 28_000.0 { 1.0 } else { -1000.0 } }.rates(state)
}

fn main() {
  plan = Plan.new(0.0, 31_415.9, 1000, 50_000, 320)
  start = Star.nudged(0.01)

  states = {
    match parareal.integrate(plan, start, doomed_star, Options { max_rounds: 20 }) {
      :converged(history) => history.states
      :stopped_early(_) => parareal.integrate_serially(plan, start, doomed_star)
    }
  } catch failure {
    Console.print("{failure}")
    return
  }

  Console.print("radius {states[plan.slices][0]}")
}
```

That prints `the state at boundary 892 isn't finite`.

## Speed
    stet build demo/main.stet -o tmp/demo && tmp/demo

The demo takes 50 million fine steps through about 5,000 cycles, and draws the light of the last whole one, with its period and range. On four cores with AVX-512, it converges in 5 rounds and 0.27 s, against 1.8 s for the serial run. `STET_CORES` limits the number of threads.

    stet build bench/main.stet -o tmp/bench && tmp/bench long

The benchmark has three histories, each with 10,000 fine steps a cycle. These are median times on the same four cores, which were shared with other work.

| Name | History | Rounds | Time | Peak memory |
|-|-|-|-|-|
| `long` | The star, for 20,000 cycles in 4,000 slices | 6 | 1.24 s | 1.5 MB |
| `few` | The star, for 5,000 cycles in 100 slices | 5 | 0.27 s | 1.2 MB |
| `chain` | Ten shells (20 components), for 5,000 cycles in 1,000 slices | 3 | 1.09 s | 2.0 MB |

Each core runs several slices at once in vector lanes, and the other cores keep rerunning slices while one of them sweeps.

- **Watch the number of rounds.** Each one redoes nearly all of the fine steps. If there are many, add coarse steps: the forecast must keep the pulsation's phase through the whole history. If that doesn't help, the change may be down to rounding. Raise the tolerance, or give a scale to any component that's little more than rounding.
- **Call it from a plain program.** In a server's request or a `tasks.isolated` call, Stet runs parallel loops on one core.
- **If you count the slices, use at least 16 for each core, and at least 64 in all.** A core runs 16 at once for a model with up to 4 components, and 8 for one with up to 24. That makes the star's steps 9 times as fast, and the chain's twice as fast. Without lanes, you need more cores than rounds to beat the serial run.
- **Write the model in plain arithmetic,** over arrays and loops of fixed size. Lanes gain little or nothing if it calls `pow`, indexes a List, or loops over every pair of many components. For such a model, set `may_group_slices: false`, above all if you have fewer than 32 slices for each core.

On four cores, reading the history under "The light curve and its cycles" takes about a quarter of the serial run's time, whether for its 5,028 cycles or for 100,000 times. That's 0.3 s each, on a machine where the serial run takes 1.2 s. Readings don't use lanes.

## What's proved, and what's tested
engine/method.stet defines *the method*: parareal and Runge-Kutta, written plainly, with no threads or lanes. engine/trace_method.stet defines the trace and its readings, a point at a time. The proofs say that the tuned code gives their answers, bit for bit, for any model with 1, 3 or 16 components.

Proved of a run, for every plan, start, option and scale:
- After k rounds, the first k slices end exactly where the serial run's do. So running every round reproduces the serial run, which takes each accurate step once, in order.
- The states and the last change are the method's, after the number of rounds that's reported, however the work was arranged.
- A run stops at the first round whose change is below the tolerance. That round moved no component, at any boundary, by as much as the tolerance times its scale, or else times its largest size.
- Two runs that took the same number of rounds have the same states, whatever their scales.
- A run is `:converged` only if its change is below the tolerance or it ran every round, and it then has every boundary. It's `:stopped_early` only if it reached `max_rounds` with neither. It never reports more rounds than were allowed.
- A history begins with your start, has the plan's `boundary_time` for each state, and holds no state with a NaN or an infinity.
- `integrate` and `integrate_serially` fail only if the serial run has a NaN or an infinity, and they name the first boundary that does. `integrate` fails only if its rounds get that far. So a forecast that blows up is never a failure.

Proved of a plan, for all times, counts and totals:
- `Plan.new` and `Plan.from_totals` refuse just the plans that their errors describe, and give the first error that applies.
- A plan from totals has 256 slices, or the smaller total if that's less. It has at least the steps of each kind that you asked for, and less than one more for each slice.
- It's the very same value that `Plan.new` makes from its times and counts, so a run or a reading can't tell them apart.
- A history from such a plan has at most 256 rounds and 257 states, for any model with 1, 3 or 16 components.

Proved of a reading, for every plan, history, list of times, quantity and level:
- At a boundary, the trace has the history's own time and state. If that's the serial run's state, the trace follows the serial run from there, bit for bit. It may still jump at the next boundary.
- `states_at` finds where the trace reaches your time, and gives that point's state, or takes one shorter step from it. The other times never affect it. That it's the last such point, where several share a time, is only tested.
- `states_at` fails just when a time is outside the history or its state isn't finite. It names the first such entry, and a bad time comes before any bad state.
- `find_cycles` gives all the cycles that one walk along the whole trace would, in order, bit for bit. It fails just when a point isn't finite, with the first one's time.
- Each of a cycle's points is between its `lowest` and its `highest`, and so is the level. `time_of_highest` is the first highest point's, and the period isn't negative.

The package's loops are proved to end, and its indexes and whole numbers to stay in range. `stet add` reports three calls of `panic`, which are proved never to be reached. The rules above are about calls that return or fail: your own model may still panic or never return, and memory may run out.

Where the proofs stop:
- **`:converged` doesn't prove that a history is near the serial run's.** After k rounds, only the first k slices are sure to be. With too few coarse steps, a run can converge and miss a pulsation that grows from almost nothing, or a blow-up that follows it. If in doubt, compare with `integrate_serially`.
- A model of another size runs the same code, but isn't proved unless you add it to proved.stet. Your own build doesn't repeat the proofs. To cover each way of taking steps, runs are also proved to give the method's answers for 6 and 25 components, and readings for 25.
- They assume that the standard library's parallel loops give a plain loop's result, and that the compiler is right.
- They treat all NaNs as one, and say nothing of time, memory, accuracy or how few rounds will do.
- The method takes its step sizes from the same code as the package. That those steps fill the plan is only tested.

Only tested:
- The steps and boundaries are evenly spaced, from exactly the plan's start to its end. The model is never asked about a time outside them, even in a round that's begun and then dropped (test/unit/time_range.tests).
- A built program's results have the same bits on 1, 2, 3 and 4 threads (test/threads.sh), and with real vector instructions (test/bench.sh). The script asks for 7 and 16 too, but gets no more threads than the machine has CPUs, and it has only been run on four.
- The star's 50 million steps, in a plan from totals, converge in at most 6 rounds, with the bits of its counted plan on 1, 2, 3 and 4 threads (test/from_totals.sh).
- In plans from totals, three stars that are slow to settle reach their known radii in at most 10, 90 and 256 rounds, and the doomed star fails where its serial run does (test/hard_stars.sh). A state of 20,000 components takes less than 200 MB (test/many_components.sh).
- With 60 coarse steps a cycle, a pulsation that revives and one that grows from a tremor are within 1e-6 of their serial runs, and one that dies has the right cycles. With 6 or 8, each goes wrong, and a run with twice as many shows it (test/faint_pulsations.sh).
- With scales, two long runs that each have a component that's little more than rounding take 2 and 5 rounds, with the same bits on 1, 2, 3 and 4 threads (test/scaled.sh).
- A long history's cycles, states and failures have the same bits on 1, 2, 3 and 4 threads, and each reading takes less than twice the serial run's CPU time (test/light_curve.sh).
- The accurate steps of a run or a reading are really shared between threads (test/sharing.sh).
- Readings have the same bits as plain ones that list every point, even where points share a time (test/unit/trace_agreement.tests).
- `states_at` takes no step before it fails for a bad time, or in a slice with no times (test/unit/states_at.tests).
- A rise's time is between its two points (engine/cycles.tests).
- Outcomes have the same bits as a second plain parareal's, which is written apart from engine/method.stet, and is really run (test/unit/plain.tests).
- A slice in which the forecast reaches a NaN or an infinity costs at most two more rounds, for one model (test/unit/blown_forecast.tests).
- The integrator agrees with the textbook's and with exact solutions. The star has its predicted period and amplitude.
- 200 times the steps take no more memory, in a run or a reading, to within half a megabyte (test/memory.sh).
- The demo's 50 million steps converge in at most 6 rounds to the serial history, within a minute (test/demo.sh).
- A decay and a diffusion can be run and read with 400,000 components under `stet build --dev`, and with 750,000 under `stet build` (test/large_state.sh).
- The four whole programs on this page run as they're shown (test/readme.sh).

Checked at run time: that a tolerance isn't negative or NaN, that `max_rounds` isn't negative, that `scales` has an entry for each component or is empty, that each scale is finite and above zero, that `boundary_time` is given one of the plan's boundaries, that a reading is given at least one state and no more than its plan has boundaries, and that a level is finite. Each panics otherwise. A bad scale, history or level does so before a step is taken (test/refusals.sh and test/reading_refusals.sh).
