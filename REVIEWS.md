# Reviews

## 2027-01-07, at d213aa7

Tried from a project that adds the package, built and run on four cores:
- Models of 1, 2, 4, 5, 8, 9, 24 and 26 components that use `sin`, `exp`, `pow`, `min` and sums, or decay to nothing. Their bits were the same with lanes and without, on 1, 3 and 4 threads, and after every round they were the serial run's.
- Plans from totals against 128 and 1,000 counted slices, changing one of the nudge, heat exchange, tolerance, coarse steps and length at a time. Also a star at rest, one that's kicked later, and one that flies apart.
- Readings against a known cosine: forward, backward, at Julian dates, and with a quantity full of ties. Spans of 0, 5e-324 and 2e307. Three million times at once, equal, reversed or shuffled (under 1.5 s).
- 800,000 components in 4 and 64 slices, run serially and in parallel, and then read.

I saw one bug, and no wrong bits, panic or lost state.

### Bug: a plan from totals can be 45 times slower than 128 slices, and 50 times slower than the serial run
**Input.** The ticket's case 8, with a smaller nudge, so that the star grows from a tremor. The options are the defaults.

```stet
star = Star { heat_exchange: 0.001 }
plan = Plan.from_totals(0.0, 31_415.9, 50_000_000, 320_000)
outcome = parareal.integrate(plan, Star.nudged(1e-9), (_, state) => star.rates(state))
```

**The right answer** is a converged history in seconds, as `Plan.new(0.0, 31_415.9, 128, 390_625, 2500)` gives. README.md says "That many slices are no slower for the star than 128 are", and NOTES.md says the same. They except a large state and a run that needs every round, and this is neither. The ticket asked for these plans so that a poor count of slices wouldn't lose to the serial run.

**What it did.** It converged to the right history, but in 1,962 rounds and 99 s. The usual star does the same, less badly. The serial run takes 1.6 to 2 s in each row.

| Star | Nudge | 128 slices | From totals |
|-|-|-|-|
| `heat_exchange: 0.001` | 1e-9 | 41 rounds, 2.2 s | 1,962 rounds, 99 s |
| `heat_exchange: 0.001` | 1e-8 | 31 rounds, 1.7 s | 1,394 rounds, 68 s |
| `heat_exchange: 0.001` | 1e-6 | 18 rounds, 1.1 s | 169 rounds, 8.6 s |
| The usual one | 1e-11 | 8 rounds, 0.5 s | 306 rounds, 16 s |
| The usual one | 1e-8 | 5 rounds, 0.3 s | 128 rounds, 6.6 s |
| The usual one | 1e-7 | 5 rounds, 0.3 s | 85 rounds, 4.1 s |
| The usual one, but with a `heat_exchange` of 50 for 27,000 < time < 30,000 | 0.01 | 18 rounds, 1.2 s | 788 rounds, 38 s |

README.md's remedies help only a little. The usual star at 1e-8 still takes 84 rounds with a scale of 1.0 for its velocity, and 33 with a tolerance of 1e-7.

### Known gaps that could hurt a user, for the owner to decide
1. **A run can say `:converged` and miss the pulsation altogether.** README.md says that the tolerance isn't a bound on the error, and warns of a small tremor on a large value. It also happens with no large value, to a pulsation that dies down and then comes back. Both cases below use `Plan.from_totals(0.0, 31_415.9, 50_000_000, 32_000)`, which has about 6 coarse steps a cycle, and the default options. With 50,000 coarse steps, the first is right, and the second hasn't converged after 30 rounds.
   - Start at `[0.1, 0.0]`, with rates `[v, g * v - x - v * v * v]` for the state `[x, v]`, where `g` is -0.02 before time 5,000 and 0.004 from then on. It converges in 24 rounds to a last `x` of -2.8e-36. The serial run's is 0.0687.
   - Start at `[1.0 + 1e-10, 1.0]`, with the same rates for `x = state[0] - 1` and `v = state[1] - 1`, and a `g` of 0.002. It converges in 1 round to a last `state[0]` of 1.00000000000007. The serial run's is 1.0516.
2. **With a plan from totals, a star that flies apart takes minutes to say so.** README.md's doomed star, with case 8's totals and the default options, fails after 207 s, at boundary 7,302. In 128 slices it fails after 5.4 s.
3. **A plan from totals takes gigabytes for a large state,** as NOTES.md's open question says. 20,000 components took 3.8 GB with `Plan.from_totals(0.0, 1.0, 20_000, 10_000)`.

## 2027-01-07, at 08f663f

A second look at the same code, where the review above didn't go. Tried from a project that adds the package, on four cores:
- Twenty textbook models and stars, such as van der Pol's, Lorenz's, Kepler's and an epidemic, in 21 plans each. Every run that converged within 130 rounds was within 1e-6 of the serial run, against each component's largest size.
- Models of 3, 6, 7, 12, 17, 23, 25 and 33 components that read a table, run Newton's method, or use `atan2`, `tanh` and `floor`, going backward through uneven slices. Their bits were the same with lanes and without, on 2 and 4 threads, and after every round they were the serial run's. A model with no components runs too.
- Runs inside the caller's own parallel loop, `tasks.map` and `tasks.isolated`, with up to 700,000 components. Twelve stars at once gave the same bits as one at a time.
- `stet run`, `stet test` and `stet release`, as well as `stet build`. Those twelve stars have the same bits in a development build, which is tens of times slower.
- Stars with a friction of 0 to 100, and damped and driven springs, for 50 million steps, against the serial run's cycles or last radius.
- The trial that the last session left unfinished: 800,000 components with 16,000 coarse steps. One round ends with the right state, in 4 slices and in 64, after 6 or 7 minutes.

I saw one small bug, and no wrong bits or lost state.

### Bug: under `stet run`, a state of 500,000 components overflows the stack
**Input.** The program in test/large_state.sh, as it stands, started with `stet run` and not built with `stet build`. A run of its `decay` model in `Plan.new(0.0, 1.0, 4, 10, 1)` is enough, with a `size` of 500,000, 600,000, 700,000 or 800,000.

**The right answer** is `0.394554 3`, which `stet release` gives for that program. README.md says "A state can have up to about 800,000 components". Its only exception is a model that keeps large arrays of its own, and this is the model that the limit is tested with.

**What it did.** It stopped in `integrate` with exit code 101 and "stopped: Depth. The recursion is too deep, or a memory limit left too little stack." `stet build --dev` does the same. 480,000 components run.

The limit is tight under `stet build` too. A diffusion model, whose only array is the rates that it returns, overflows at 800,000 and runs at 750,000.

### Known gaps that could hurt a user, for the owner to decide
1. **With a plan from totals, a star with little friction takes minutes.** README.md warns of a run that needs every round, but nothing tells a user beforehand that this is one. These use case 8's totals, its nudge of 0.01 and the default options. The last radius is right each time, and the serial run takes 1.8 s. Unlike the first review's bug, it needs no tiny nudge, so try a cure for that one on these too.

   | Star | 128 slices | From totals |
   |-|-|-|
   | `friction: 0.03` | 128 rounds, 3.2 s | 203 rounds, 10 s |
   | `friction: 0.02` | 128 rounds, 3.3 s | 8,168 rounds, 221 s |
   | `friction: 0.01` | 128 rounds, 3.2 s | 8,191 rounds, 25 s |

2. **A converged history of a dying pulsation can have false cycles.** README.md says that such a history's jumps are small. They're small against its largest size, and not against what's left of the pulsation. Start at `[1.0, 0.0]`, with rates `[v, -x - 0.004 * v]` and `Plan.from_totals(0.0, 31_415.9, 50_000_000, 40_000)`, which has 8 coarse steps a cycle. It converges in 70 rounds, and `find_cycles` on `x` at a level of 0 gives 5,004 cycles, where the serial run's states give 4,999. Thirty periods are more than 0.06 from the true 6.2832, and the shortest is 0.005. The first of them comes when the amplitude is 1e-12. With 100,000 coarse steps, the count and the periods are right.
