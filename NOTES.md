# Notes

## Rules that must always hold
1. A run or a reading gives me the same answer or failure, bit for bit, on any number of threads. A plan from totals gives the answers of a plan that I make with its counts.
2. Each round makes one more slice agree with the accurate integrator run serially, and no later round disturbs it. Through those slices the trace is the serial run's, bit for bit, so running every round gives me the serial result.
3. A run is called converged only if it ran every round, or its last round moved each component by less than my tolerance, as a fraction of its scale or else its largest size. Any other run says that it stopped early.
4. The number of rounds that I'm told is the number that ran, and is never more than I allowed.
5. I'm never handed a NaN or an infinity as a state. A forecast that blows up costs me time, and never the answer.
6. Memory grows with the slices, and in a reading with the times and cycles, but never with the steps, and tens of millions of steps take seconds. A plan from totals never has more than 256 slices, or fewer steps of either kind than I asked for.
7. Scales decide only when a run stops. After the same number of rounds, I have the same states, bit for bit, with any scales or none.
8. The state that I get for a time never depends on which other times I ask for.
9. A state within README.md's limit for my kind of build can be run and read.

## Other rules
- A plan may span no time at all.
- The forecast isn't a round. With `max_rounds: 0`, a run returns the forecast, as stopped early.
- A sweep may begin the next round's accurate steps before it's known whether the run has converged. If it has, those steps are dropped and don't count as a round, though the model was asked about them.
- Where a guess isn't finite, the estimate ends at the boundary before it, and later rounds try again from there.
- If the cheap integrator blows up in a slice two sweeps running, the guess at that slice's end is the accurate integrator's, with no correction.
- A bad scale is refused even with `max_rounds: 0`, when no change would be measured.
- A tolerance of -0 is taken as 0.
- A round's change is infinite if the estimate was short before or after it, whatever the scales. So a run that used every round may have converged with an infinite `last_change`.
- A rise's time is exactly its upper point's, if that point is at the level.
- If 0 and -0 tie as a cycle's lowest or highest value, I get the first.
- A quantity is never asked about a state that isn't finite. It may be asked about a boundary twice, and about points past the one that a failure names.
