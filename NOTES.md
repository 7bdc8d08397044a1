# Notes

## Open questions
None.

## Rules that must always hold
1. For a given seed, I get exactly the chain that one thread produces, however many threads run and
   whichever finishes first.
2. A free worker takes the available branch with the highest estimated chance of being needed.
3. A result from a discarded branch never enters my samples or my acceptance counts.
4. Work on a branch that's been ruled out is canceled, and work that the chain needs never is, so
   every run finishes.
5. Every sample is a planet that could exist: each layer has some thickness, and there's room for a
   core.
6. The estimates are those of a true Metropolis chain, against the quickest path through the layers.
7. No shortcut shows: every decision and every printed digit is the one that tracing every ray
   gives.
8. The warning appears exactly when the first sample's misfit, as tracing every ray gives it, is
   over the limit, on any number of threads and with or without `--quiet`. With `--chains`, that's
   the lowest of the first misfits.
9. Threads speed the chain up, within the limits that README.md gives.
10. With `--chains`, each chain is exactly the one that its seed gives alone, and only the last two
    lines depend on the threads.
11. Nothing from a chain that's set aside enters my layers, ranges, R-hats or acceptance count.
12. Which chains are kept is what tracing every ray gives, with or without `--quiet`.
13. The best line is one of the samples that the summary covers, and none of those has a lower
    misfit, as tracing every ray gives it.
14. `--best` only adds its line. My samples and the rest of my summary are as they'd be without it.

## Other rules
- The travel time model is a round planet of layers whose speeds are known and never fall with
  depth, with quakes and stations at the surface. So it has no liquid core and no shadow zone.
- "Useful steps per evaluation" is the chain's steps, burn-in included, divided by every evaluation
  that was handed out. A canceled one counts in full, so one thread scores exactly 1.
- `--threads` is taken at its word, and isn't capped at the number of cores.
- The summary's layers have three places, so a spread under half a meter is printed as 0.000 km.
- A step moves the base of one layer by a uniform amount, so the layer below gives or takes the
  difference. All possible planets are equally likely beforehand, and timing errors are normal.
- A step is accepted if the misfit rises by less than -ln(luck), so an exact tie is rejected.
- The burn-in tunes how far each base moves, toward accepting one proposal in three, and then that's
  fixed. So changing `--burn-in` changes the chain, while raising `--samples` only extends it.
- The layers and the acceptance count leave out the burn-in.
- The acceptance rate is the exact fraction rounded to one place, with or without `--chains`. A tie
  goes up, so 2745 of 10000 is 27.5%. The useful steps per evaluation are rounded likewise, to three.
- The best sample is chosen before rounding, so an earlier sample may be printed with the same
  misfit. A chain that's set aside never gives the best line, even if it later fits best of all.
- The warning's misfit and limit are compared before they're rounded to four places, so the two may
  be printed alike. A misfit that equals the limit gives no warning.
- Whether a chain is set aside, and whether an R-hat is over 1.05, are also decided before rounding.
  So an R-hat that's printed as 1.050 may come with the warning.
- With an odd `--samples`, each chain's middle sample is in neither half, but is in the pool.
- Chains run one after another, and each has all the threads. All of them together may take at most
  2^56 steps, burn-in included.
- Proposing an impossible planet counts as a step and an evaluation, and is rejected. Evaluating the
  first guess counts as neither.
- A job is a run of up to 64 steps along one branch. It ends at the first step that the forecast
  isn't sure of, and is shorter when guesses are often wrong or evaluations are slow.
- A branch is available once its parent has been handed out, if it's within 62 jobs of the chain
  and the tree has fewer than 16 jobs for each thread. Of two equally likely branches, the one that
  rejects where they part goes first.
- Samples are printed 1,024 steps at a time, by the first thread, between its jobs. If that falls
  4,096 steps behind, no more jobs are handed out until it catches up.
- Predicting a step isn't an evaluation, and nor is making a sketch or a landscape, or tracing a
  misfit again to settle a doubt, the warning, which chains are kept or which sample is best. None
  of those is canceled.
- A worker traces every ray for a step whose printed misfit would be in doubt, or that's too near
  the best to tell. That's part of the step's evaluation, and is canceled with it.
- A worker notices a cancel within 1,024 traced arrivals, or about 60 µs of sketched steps.
- If output is lost, each thread finishes the job that it has, and the command ends. No later
  chain starts.
- A radius, speed, thickness or sigma is from 1e-9 to 1e9, and a time is within 1e9 s of 0, so that
  every misfit is finite. A survey needs a radius, a core, and at least one layer and one arrival.
- Only one byte-order mark is skipped, at the very start. Any other, outside a comment, is refused.
