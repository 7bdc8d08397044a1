# Notes

## Open questions
None.

## Rules that must always hold
1. For a given seed, I get exactly the chain that one thread produces, whether I run it alone or
   with `--chains`, and whichever lines `--quiet` and `--best` ask for. Only the last two lines of
   my output depend on how many threads run, or on which finishes first.
2. A free worker takes the available branch with the highest estimated chance of being needed.
3. A result from a discarded branch never enters my samples or my acceptance counts.
4. Work on a branch that's been ruled out is canceled, and work that the chain needs never is, so
   every run finishes.
5. Every sample is a planet that could exist: each layer has some thickness, and there's room for a
   core.
6. The estimates are those of a true Metropolis chain, against the quickest path through the layers.
7. No shortcut shows. With or without `--quiet`, my answer is the one that tracing every ray gives:
   each decision, each printed digit, whether I'm warned of a poor fit, which chains are kept, and
   which of the samples that the summary covers is best.
8. Nothing from a chain that's set aside enters my layers, ranges, R-hats, best line or acceptance
   count.
9. Threads speed the chain up, within the limits that README.md gives.

## Other rules

### The survey
- The travel time model is a round planet with quakes and stations at the surface. It has no liquid
  core and no shadow zone.
- A radius, speed, thickness or sigma is from 1e-9 to 1e9, and a time is within 1e9 s of 0, so that
  every misfit is finite. A survey needs a radius, a core, and at least one layer and one arrival.
- A byte-order mark that's neither at the very start nor in a comment is refused.

### The chain
- A step moves the base of one layer by a uniform amount, so the layer below gives or takes the
  difference. All possible planets are equally likely beforehand, and timing errors are normal.
- The burn-in tunes how far each base moves, toward accepting one proposal in three, and then that's
  fixed. So changing `--burn-in` changes the chain, while raising `--samples` only extends it.
- All the chains together may take at most 2^56 steps, burn-in included.

### The summary
- The summary's layers have three places, so a spread under half a meter is printed as 0.000 km.
- Both warnings, and whether a chain is set aside, are decided before rounding. So a warning's
  misfit and limit may be printed alike, and an R-hat that's printed as 1.050 may bring a warning.
- With an odd `--samples`, each chain's middle sample is in neither half, but is in the pool.
- "Useful steps per evaluation" is the chain's steps, burn-in included, divided by every evaluation
  that was handed out. A canceled one counts in full, so one thread scores exactly 1. The exact
  fraction is rounded to three places, and a tie goes up.
- Proposing an impossible planet counts as a step and an evaluation, and is rejected. Evaluating the
  first guess counts as neither.
- Predicting a step isn't an evaluation, and nor is making a sketch or a landscape, or tracing a
  misfit again to settle a doubt, the warning, which chains are kept or which sample is best. None
  of those is canceled.
- A worker traces every ray for a step whose printed misfit would be in doubt, or that's too near
  the best to tell. That's part of the step's evaluation, and is canceled with it.

### The threads
- `--threads` is taken at its word, and isn't capped at the number of cores.
- A job ends at the first step that the forecast isn't sure of, and is shorter when guesses are
  often wrong or evaluations are slow.
- A branch is available once its parent has been handed out, if it's within 62 jobs of the chain
  and the tree has fewer than 16 jobs for each thread. Of two equally likely branches, the one that
  rejects where they part goes first.
- Samples are printed 1,024 steps at a time, by the first thread, between its jobs. If that falls
  4,096 steps behind, no more jobs are handed out until it catches up.
- A worker notices a cancel within 1,024 traced arrivals, or about 60 µs of sketched steps.
- If output is lost, each thread finishes the job that it has, and the command ends.
