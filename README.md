# parareal

This package follows a pulsating star, or any model of your own, through a long history on all of a machine's cores. It can then read the light curve and its cycles from that history. The answers are the same, bit for bit, on any number of threads.

The history is cut into *slices*. A cheap integrator forecasts the state at each boundary between them, an accurate one reruns the slices concurrently, and a serial sweep corrects the forecast. Those *rounds* repeat until the changes fall below a tolerance. Both integrators are fourth-order Runge-Kutta, the cheap one with long *coarse* steps and the accurate one with short *fine* steps. Only the boundary states are kept.

## Following a star
Add the package to your project with `stet add PATH/TO/THIS/FOLDER stars/parareal`. This program nudges a resting star, follows it for 50 million fine steps, and reads its light. Build it with `stet build`, since `stet run` doesn't optimize it.

```stet
import stars/parareal { Plan, Star }

fn rates(_time: F64, state: [F64; 3]) -> [F64; 3] { Star {}.rates(state) }

fn light(_time: F64, state: [F64; 3]) -> F64 { Star.luminosity(state) }

fn main() {
  plan = Plan.from_totals(0.0, 31_415.9, fine_steps: 50_000_000, coarse_steps: 320_000)
  :converged(history) = parareal.integrate(plan, Star.nudged(0.01), rates) else {
    Console.print("not converged")
    return
  }

  [radius, _, _] = history.states[plan.slices]
  Console.print("last radius {radius.to_fixed(6)}, after {history.rounds} rounds")

  // A cycle begins each time that the light rises to its resting value of 1.
  cycles = parareal.find_cycles(plan, history.states, rates, light, level: 1.0)
  Console.print("{cycles.size} cycles")
  for cycle in [cycles[0], cycles[cycles.size - 1]] {
    range = "{cycle.lowest.to_fixed(4)} to {cycle.highest.to_fixed(4)}"
    Console.print("period {cycle.period.to_fixed(4)}, light {range}")
  }

  times = [7.85, 31_410.62]
  for k, state in parareal.states_at(plan, history.states, rates, times) {
    Console.print("light {light(times[k], state).to_fixed(4)} at time {times[k]}")
  }
}
```

It prints the first and last cycles, and the light at the peak of each.

```text
last radius 1.099339, after 5 rounds
5028 cycles
period 6.2770, light 0.9775 to 1.0214
period 6.2462, light 0.6808 to 1.2948
light 1.0214 at time 7.85
light 1.2948 at time 31410.62
```

`Star` is an invented star with one shell, whose state is `[radius, velocity, heat]`. Its equations are in models/star.stet.

## Using the package

### Your own model
A model is a function from the time and a state to that state's rates of change. A state is an array of F64, of any fixed size. This model is a driven spring:

```stet
outcome = parareal.integrate(plan, [1.0, 0.0], (time, state) => {
  [position, velocity] = state
  [velocity, (0.7 * time).cos() - position - 0.1 * velocity]
})
```

Your model is also asked about states that are only guesses, so have it return NaN, and not panic, for one that it can't handle. Runge-Kutta doesn't suit a stiff model.

### Making a plan
A plan runs from a start time to an end time, forward or backward. Boundary 0 is its start, and `plan.boundary_time(k)` is the time of boundary k.
- `Plan.from_totals(start_time, end_time, fine_steps, coarse_steps)` makes 256 slices on every machine, or as many as the smaller total if that's less. It shares each total equally among them, rounded up to whole steps.
- `Plan.new(start_time, end_time, slices, fine_steps_per_slice, coarse_steps_per_slice)` lets you count the slices yourself, and "Speed" says when that's better. You can read those five fields from any plan.

Both fail with a `PlanError` for a time that isn't finite, a count below 1, or more than 2^52 steps of either kind after rounding up, in that order.

### Running it
`integrate(plan, start, rates, options, scales)` returns `:converged(history)` or `:stopped_early(history)`, and you may leave out its last two arguments. A `History` has the boundaries' `times` and `states`, the number of `rounds`, and the `last_change`. `integrate_serially(plan, start, rates)` makes the *serial run*, which is the accurate integrator alone on one core, and returns its boundary states.

| Field of `Options` | Default | What it does |
|-|-|-|
| `tolerance` | 1e-9 | The run converges once a round's change is below this. With 0.0, it runs every round. |
| `max_rounds` | none | The run stops early if it hasn't converged after this many rounds. |
| `may_group_slices` | true | A core may run several slices at once, which never changes the answer. |

Each round *settles* one more slice, which then ends exactly where the serial run's does. So a run has converged, too, once it has had a round for every slice.

Both calls fail with `NotFinite` at the first boundary where the serial run has a NaN or an infinity. `integrate` does so only when its rounds get that far. If it stops sooner, or while its forecast has blown up, its history may end short of the plan's end.

### The tolerance
A round's *change* is the most that it moved any component at any boundary. That's measured as a fraction of the component's scale, if you gave one, or else of its largest size in the history. The tolerance isn't a bound on the error, and says nothing of whether the fine steps are short enough.

**A converged history can be wrong where a pulsation is faint** against its component's largest size or scale, and everywhere after that if it grows again. A run can't tell a faint pulsation from rounding for certain. With too few coarse steps, it can lose one that dies down and comes back, or a small tremor on a large value, and can miss a blow-up that follows.
- Use about 60 coarse steps a cycle, as a rule of thumb. With 6, runs have lost their pulsation altogether.
- As a cheap check, run again with twice the coarse steps, and compare the states or cycles that you'll use. If they differ, don't trust the first run.

Neither is a guarantee, and two runs can lose the same pulsation. To be sure, compare with the serial run.

### Giving a scale
`scales` is a `[F64?]` that's empty or has an entry for each component. A scale is in its component's own units, and only decides when the run stops. Give one where a component's size is a poor guide:
- A component that's little more than rounding keeps changing against its own size, so every round is run. Give it the size that it would have if it mattered.
- A small tremor on a large value is overlooked. One of 1e-10 on a value of 1 can be missed at the default tolerance, and caught with a scale of 0.001.

This star barely moves, and without a scale for its velocity it would take all 1,000 rounds.

```stet
import stars/parareal { Plan, Star }

fn main() {
  star = Star { heat_exchange: -0.0001 }
  plan = Plan.new(0.0, 31_415.9, 1000, 50_000, 320)

  start = Star.nudged(1e-8)
  scales = [none, 1.0, none]  // For the radius, the velocity and the heat.
  match parareal.integrate(plan, start, (_, state) => star.rates(state), scales: scales) {
    :converged(history) => Console.print("converged in {history.rounds} rounds")
    :stopped_early(_) => Console.print("not converged")
  }
}
```

```text
converged in 2 rounds
```

### When a run is stuck
A run never finishes serially by itself, since nothing tells a stuck run from a slow one for certain. So a history that blows up in slice 892 takes 892 rounds to fail. To find out sooner, limit the rounds, and make the serial run if they weren't enough.

```stet
import stars/parareal { Options, Plan, Star }

// Late in its history, this star's friction turns into a push, and it flies apart.
fn doomed_star(time: F64, state: [F64; 3]) -> [F64; 3] {
  Star { friction: if time < 28_000.0 { 1.0 } else { -1000.0 } }.rates(state)
}

fn main() {
  plan = Plan.new(0.0, 31_415.9, 1000, 50_000, 320)
  start = Star.nudged(0.01)

  states = {
    match parareal.integrate(plan, start, doomed_star, Options { max_rounds: 20 }) {
      :converged(history) => history.states
      :stopped_early(_) => parareal.integrate_serially(plan, start, doomed_star)
    }
  } catch failure {
    Console.print("{failure}")
    return
  }

  Console.print("radius {states[plan.slices][0]}")
}
```

```text
the state at boundary 892 isn't finite
```

### Reading a history
The two *readings* see between the boundaries, so you don't need more slices for that. Give them the states of any history or serial run, with the plan and the model that it was run with. They use all cores, and their memory grows with the slices, times and cycles, but never with the steps.

Both read the history's *trace*, which has a point at the start and after each fine step, up to the history's last boundary. At a boundary, the point is the history's own time and state. Inside a slice, it's where accurate steps lead from that slice's start. Below, "first", "next", "last" and "past" follow the run's direction.

`states_at(plan, states, rates, times)` takes times in any order, with repeats, and answers in your order.
- A time takes the last point that isn't past it, even where several points share a time. You get exactly that point's state if it's at your time, and otherwise one shorter accurate step leads from there.
- Many times in one slice cost one pass through it, and a slice with none costs no steps.
- It fails with `TimeOutside`, before any step, for a time that isn't finite or is outside the history. Otherwise it fails with `StateNotFinite` if a state that you'd get isn't finite. Each has the `index` and `time` of the first such entry.

`find_cycles(plan, states, rates, quantity, level)` finds the cycles of a quantity, which is a function of the time and the state.
- A *rise* is where one point's value is below the level and the next one's is at or above it. Its time is where the straight line between them meets the level.
- A cycle runs from the upper point of one rise to the lower point of the next. What comes before the first rise or after the last isn't a cycle.
- A `Cycle` has its `rise_time`, its `period`, its `lowest` and `highest` values, and the `time_of_highest`, which is the first such point's.
- It fails with `PointNotFinite`, which has the `time` of the first point whose state or value isn't finite.

**The trace can jump at each boundary that isn't settled,** since a slice's steps needn't lead to the next boundary's state. The serial run has no jumps. In a history that stopped early they can be large, and one can add a rise, hide one, or be a cycle's lowest or highest point.

**A converged history's jumps are small only against each component's largest size or scale.** They can be as large as what's left of a faint pulsation, and a dying spring with 8 coarse steps a cycle gained several false cycles that way. So the warning under "The tolerance" applies here too, with its rule of thumb and its check.

### Speed
These are median times on four cores with AVX-512, for the first example's times and totals. The nudge is 0.01 unless it's given.

| Star | From totals | In 64 slices |
|-|-|-|
| The usual one | 5 rounds, 0.3 s | 5 rounds, 0.4 s |
| `heat_exchange: 0.001`, nudged by 1e-9 | 75 rounds, 3.2 s | 22 rounds, 1.4 s |
| `friction: 0.02` | 256 rounds, 4.5 s | 64 rounds, 3.1 s |
| The doomed one | Fails after 7.6 s | Fails after 4.8 s |

The serial run takes 1.7 s, or a little less if it fails. Reading the usual star's 5,028 cycles takes 0.4 s, and so does reading 100,000 of its states. `STET_CORES` limits the number of threads.

- **Watch the number of rounds,** since each one redoes nearly all of the fine steps. If there are many, add coarse steps, because the forecast must keep the pulsation's phase through the whole history. If that doesn't help, the change may be down to rounding, so raise the tolerance or give a scale.
- **Count fewer slices for a run that still takes many rounds,** as with a tolerance of 0.0, or a star that grows from a tremor, has little friction or is stuck. The serial run may be faster still.
- **Count more slices on a machine with many cores,** since 256 may give work to only 16 of them. Whenever you count slices, use at least 16 for each core, and at least 64 in all. That follows from how the work is shared, and nothing has been timed on more than four cores.
- **Write the model in plain arithmetic,** over arrays and loops of fixed size. In a run, each core takes 16 slices at once in vector *lanes* if the model has up to 4 components, and 8 if it has up to 24. That makes the star's steps 9 times as fast, and those of the benchmark's 20 components twice as fast. Without lanes, you need more cores than rounds to beat the serial run.
- **Set `may_group_slices: false` for a model that lanes don't help,** above all if you have fewer than 32 slices for each core. They gain little or nothing if it calls `pow`, indexes a List, or loops over every pair of many components.
- **Call the package from a plain program.** In a server's request or a `tasks.isolated` call, Stet runs parallel loops on one core.

### Large states
A run keeps about three states for each slice, so count fewer slices for a large state. With 256 of them, that's 6 KB for each component, or 130 MB for 20,000 components.

States also pass through the stack, so the largest that you can run and read depends on the kind of build.

| Build | Components |
|-|-|
| A development build, as from `stet run` or `stet build --dev` | 400,000 |
| An ordinary build, from `stet build` or `stet release` | 750,000 |

Those limits are for a model whose only array is the rates that it returns, such as a decay or a diffusion. They leave little to spare, so expect less if your model, your quantity or the calling code keeps large arrays besides that and the start. A state that doesn't fit stops the program with "Depth".

### Mistakes that panic
These are checked at run time, before a step is taken, and your program panics if one isn't so:
- A tolerance isn't negative or NaN, and `max_rounds` isn't negative.
- `scales` has the right number of entries, and each scale is finite and above zero.
- `boundary_time` is given one of the plan's boundaries.
- A reading is given at least one state, and no more than its plan has boundaries. A level is finite.

## What's proved, and what's only tested
engine/method.stet defines parareal and Runge-Kutta plainly, with no threads or lanes, and engine/trace_method.stet does the same for the readings. The proofs say that the tuned code gives those answers, bit for bit, for any model with 1, 3 or 16 components.

This is proved of every plan:
- It's refused just when one of its errors applies, and with the first that does.
- A plan from totals has the slices given above, at least the steps that you asked for, and less than one more for each slice. It's the very same value that `Plan.new` makes from its counts, and its history has at most 256 rounds and 257 states.

This is proved of every run:
- After k rounds, the first k slices end exactly where the serial run's do, so running every round reproduces it.
- The states and the last change are the plain method's, after the number of rounds that's reported. Scales never change the states that a round gives.
- It stops at the first round whose change is below the tolerance, and that change overlooks no component at any boundary.
- It's `:converged` only after such a round or after every round, and it then has every boundary. Otherwise it stopped at `max_rounds`, which it never goes past.
- Its history begins with your start, has each state's `boundary_time`, and holds no state with a NaN or an infinity.
- It fails only as "Running it" says, so a forecast that blows up is never a failure.

This is proved of every reading:
- The trace has the history's own time and state at each boundary. If that state is the serial run's, the trace follows the serial run from there until just before the next boundary.
- `states_at` finds where the trace reaches your time, and gives that point's state or takes one shorter step from it. The other times never affect it.
- `find_cycles` gives the cycles that one walk along the whole trace would, in order. Each of a cycle's points is between its `lowest` and its `highest`, and so is the level. `time_of_highest` is the first highest point's, and the period isn't negative.
- Each fails just when "Reading a history" says, and names the first entry or point at fault.

The package's loops are proved to end, and its indexes and whole numbers to stay in range. `stet add` reports three calls of `panic`, which are proved never to be reached.

The proofs have these limits:
- **They don't say that a converged history is near the serial run's,** beyond its settled slices. Nor do they say anything of time, memory, accuracy or how few rounds will do.
- They're about calls that return or fail. Your own model may still panic or never return, and memory may run out.
- A model of another size runs the same code, and your own build doesn't repeat the proofs. Runs are also proved to give the plain answers for 6 and 25 components, and readings for 25. The top of proved.stet says how to add your own size.
- They assume that the standard library's parallel loops give a plain loop's result, and that the compiler is right. They treat all NaNs as one.

These things are only tested:
- The steps and boundaries are evenly spaced, from exactly the plan's start to its end. The plain method takes its step sizes from the package's own code, so the proofs don't check them.
- The model is never asked about a time outside the plan.
- The integrator agrees with the textbook's and with exact solutions, and the star has its predicted period and amplitude. Runs and readings have the bits of a second plain version, which is written apart from the proofs' one.
- Built programs really share their work between threads, and give the same bits on 1, 2, 3 and 4 of them, with real vector instructions. One script asks for 7 and 16 too, but it has only been run on four cores, where it gets four.
- Where several points share a time, `states_at` takes the last. It takes no step before it fails for a bad time, or in a slice with no times. A rise's time is between its two points.
- The usual star converges in at most 6 rounds, and the demo does so within a minute. Slower stars and scaled runs keep to their known rounds. For one model, a slice in which the forecast blows up costs at most two more rounds.
- A reading takes less than twice the serial run's CPU time.
- The rule of thumb and the check work for a pulsation that revives, one that grows from a tremor, and one that dies.
- Taking 200 times the steps takes no more memory, to within half a megabyte. A state of 20,000 components takes less than 200 MB, and the largest states above can be run and read.
- The mistakes above panic, and this page's three whole programs print what's shown.

## Working on the package
| Where | What's there |
|-|-|
| parareal.stet | It has all that callers use, with its claims. The code behind it is in engine/ and models/. |
| proved.stet, promises/ | These have the promises that go beyond one call's claims. Lemmas are in a proofs/ folder beside their code. |
| test/unit/ | These tests use the whole package. A module's own tests are beside it, as in engine/plan.tests. |
| test/*.sh | These scripts check what only a built program shows, and build the programs in test_programs/. |
| test/support/ | It has the helpers that the tests, programs and scripts share. |
| demo/, bench/ | Each has a main.stet to build. The demo draws a star's last cycle, and the benchmark times the histories `long`, `few` and `chain`. |

Run `stet test --fix` as you work. Before you land a change, run `stet prove --thorough` and `stet test --thorough --scripts`, and commit what the first saves in proofs/found/. To time a change, run `stet build bench/main.stet -o tmp/bench && tmp/bench long`. NOTES.md has the rules that every change must keep.
