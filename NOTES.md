# Notes

## Open questions about the spec
None.

## Rules that must always hold
1. I get the same boundaries, states, round count and last change, bit for bit, on any number of threads, with scales or without, whether I count the slices or have them chosen.
2. Each round makes one more slice agree with the accurate integrator run serially, and no later round disturbs it. Running every round gives me the serial result.
3. A run is called converged only if its last change was below my tolerance, or it ran every round. Any other run says that it stopped early.
4. The number of rounds that I'm told is the number that ran, and is never more than I allowed.
5. I'm never handed a NaN or an infinity as a state. A forecast that blows up costs me time, and never the answer.
6. Only boundary states are kept, so more steps cost me no more memory, and tens of millions of them take seconds. A plan from totals gains boundaries with its smaller total, but only up to 256 slices.
7. Scales decide only when a run stops. After the same number of rounds, I have the same states, bit for bit, with any scales or none.
8. If a run converges without running every round, each move of a scaled component in its last round, divided by its scale, was below my tolerance.
9. The states, cycles and failures that I read from a history are the same, bit for bit, on any number of threads.
10. The state that I get for a time never depends on which other times I ask for.
11. Through the slices that agree with the serial run, the trace is the serial run's, bit for bit.
12. A reading's memory grows with the slices, times and cycles, and never with the steps.
13. A plan that's made from totals never has more than 256 slices, or fewer steps of either kind than I asked for.
14. It gives the same answers, bit for bit, as a plan that I make with its counts, on any number of threads.
15. A state within README.md's limit for my kind of build can be run and read.

## Other rules
- Time may run backward, and a plan may span no time at all.
- The first and last boundaries are exactly the plan's start and end, and the model is never asked about a time outside them.
- The forecast isn't a round. With `max_rounds: 0`, a run returns the forecast, as stopped early.
- A sweep may begin the next round's accurate steps before it's known whether the run has converged. If it has, those steps are dropped and don't count as a round, though the model was asked about them.
- Where a guess isn't finite, the estimate ends at the boundary before it, and later rounds try again from there. A run that's stopped meanwhile returns that shorter history.
- If the cheap integrator blows up in a slice two sweeps running, the guess at that slice's end is the accurate integrator's, with no correction. So it costs a round or two, wherever the slice is.
- A bad scale is refused even with `max_rounds: 0`, when no change would be measured.
- A round's change is infinite if the estimate was short before or after it, whatever the scales. So a run that used every round may have converged with an infinite `last_change`.
- `NotFinite` names the same boundary as the serial run does, where boundary 0 is the start.
- Several points of a trace may have one time, if the plan spans no time or its steps are lost in rounding. That time takes the last of them.
- A rise's time is never outside its two points, and is exactly the upper one's if that's at the level.
- If 0 and -0 tie as a cycle's lowest or highest value, I get the first.
- A quantity is never asked about a state that isn't finite. It may be asked about a boundary twice, and about points past the one that a failure names.
