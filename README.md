# parareal

Follows a pulsating star, or any model of your own, through a long history on all of a machine's cores. The answer is the same, bit for bit, on any number of threads.

The history is cut into slices. A cheap integrator forecasts the state at each boundary, an accurate one reruns the slices concurrently, and a serial sweep corrects the forecast. Those rounds repeat until the changes fall below a tolerance. Both integrators are fourth-order Runge-Kutta, with long steps and with short ones. Only boundary states are kept.

## Using it
Add the package to your project with `stet add PATH/TO/THIS/FOLDER stars/parareal`.

```stet
import stars/parareal { Options, Plan, Star }

fn main() {
  star = Star {}
  plan = Plan.new(
    start_time: 0.0,
    end_time: 30_000.0,  // About 4,600 cycles.
    slices: 1000,
    fine_steps_per_slice: 50_000,
    coarse_steps_per_slice: 300,
  )

  options = Options { tolerance: 1e-9, max_rounds: 20 }
  match parareal.integrate(plan, Star.nudged(0.01), (_, state) => star.rates(state), options) {
    :converged(history) => {
      [radius, _, _] = history.states[plan.slices]
      Console.print("radius {radius.to_fixed(6)}, after {history.rounds} rounds")
    }
    :stopped_early(history) => Console.print("not converged: still moving by {history.last_change}")
  }
}
```

A model is a function from the time and a state to the state's rates of change. A state is an array of F64, of any fixed size. So a driven spring is:

```stet
outcome = parareal.integrate(plan, [1.0, 0.0], (time, state) => {
  [position, velocity] = state
  [velocity, (0.7 * time).cos() - position - 0.1 * velocity]
})
```

| Name | What it is |
|-|-|
| `Plan.new(…)` | The times, slices and steps. It fails with a `PlanError` for a time that isn't finite, a count below 1, or more than 2^52 steps. |
| `integrate(plan, start, rates, options)` | Returns `:converged(history)` or `:stopped_early(history)`. It fails with `NotFinite` if the accurate integrator reaches a NaN or an infinity. |
| `integrate_serially(plan, start, rates)` | The accurate integrator's boundary states, found on one core. |
| `Options` | `tolerance` (1e-9, and 0.0 runs every round), `max_rounds` (none) and `may_group_slices` (true). |
| `History` | The boundaries' `times` and `states`, the number of `rounds`, and the `last_change`. |
| `Star` | A one-shell star, whose state is `[radius, velocity, heat]`. models/star.stet has its equations. |

A round's change is the most that it moved any component at any boundary, as a fraction of that component's largest size in the history. The tolerance limits that change. It isn't a bound on the error, and says nothing of whether the fine steps are short enough.

Your model is also asked about states that are only guesses, so have it return NaN, and not panic, for one that it can't handle. Runge-Kutta doesn't suit a stiff model.

## Speed
    stet build demo/main.stet -o tmp/demo && tmp/demo

The demo takes 50 million fine steps through about 5,000 cycles, and draws the star's light curve. On four cores with AVX-512, it converges in 5 rounds and 0.45 s, against 1.2 s for the serial run. `STET_CORES` sets the number of threads.

- **Watch the number of rounds.** Each one redoes nearly all of the fine steps. If there are many, add coarse steps: the forecast must keep the pulsation's phase through the whole history.
- **Use 256 slices or more.** For a model with up to 8 components, each core then runs 8 slices at once in vector lanes. That's up to 7 times as fast if the model is plain arithmetic, in `inline` functions. Without it, you need more cores than rounds to beat the serial run.
- **If your model calls `pow`, `sin` or the like,** lanes gain nothing. Set `may_group_slices: false` if you have fewer than 8 slices for each core.

## What's proved, and what's tested
Proved, for calls that return, with the state sizes (1, 2, 3 and 16) and the models that this project checks:
- A run is `:converged` only if its reported change is below the tolerance or it reports every round, and it then has every boundary. It's `:stopped_early` only if it reached `max_rounds` with neither. It never reports more rounds than were allowed. Measuring the change is only tested.
- A history from `integrate` begins with your start, and holds no state with a NaN or an infinity.
- A correcting sweep counts one round, leaves the settled states as they were, and settles one more at exactly the accurate end that it was given. That this end is the serial run's is only tested.

Only tested:
- After k rounds, the first k slices match the serial run bit for bit, so running every round reproduces it.
- Results have the same bits on 1, 2, 3, 4, 7 and 16 threads (test/threads.sh), and in or out of vector lanes.
- The integrator agrees with the textbook's and with exact solutions. The star has its predicted period and amplitude.
- A forecast that blows up still leads to the serial answer.
- The demo's 50 million steps converge in at most 6 rounds to the serial history (test/demo.sh). Its memory was measured by hand, at under 2 MB.

Checked at run time: a plan's numbers, and that a tolerance isn't negative or NaN, which panics.
