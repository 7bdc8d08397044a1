# ahead

Estimates a planet's layer thicknesses from the arrival times of quakes, with one Metropolis chain.
Each step of such a chain depends on the last, so `ahead` speeds it up by guessing. It keeps a tree
of the accept-or-reject decisions to come, gives each free thread the likeliest open branch, and
cancels work on branches that get ruled out. For a given seed, the chain is the same on any number
of threads.

    stet build -o tmp/ahead
    tmp/ahead example > tmp/survey    # a made-up planet, with layers of 50, 600 and 850 km
    tmp/ahead sample tmp/survey

That prints each sample after the burn-in, and then a summary:

    # step accepted misfit layer1_km layer2_km layer3_km
    2001 0 992.0418 49.960551 600.185212 850.584100
    ...
    12000 0 992.7809 50.067922 599.363363 851.555781
    # layer 1: 49.963 +/- 0.105 km
    # layer 2: 600.023 +/- 0.442 km
    # layer 3: 850.793 +/- 0.739 km
    # accepted: 3492 of 10000 (34.9%)
    # evaluations: 13095 (12000 used, 1053 discarded, 42 canceled)
    # useful steps per evaluation: 0.916

Each layer has its mean and standard deviation. A discarded evaluation finished but wasn't needed,
and a canceled one was handed out but never finished. Only the last two lines vary from run to run.

`sample` takes `--samples`, `--burn-in`, `--seed`, `--chains`, `--threads`, `--quiet` and `--best`,
which `sample --help` explains. It exits with 1 for a bad survey, 2 for a bad option or an
unreadable file, 3 if output was lost, and 141 if its reader went away.

A poor first guess can leave the chain stuck far from the truth. With N arrivals, the right layers
have a misfit of about N/2, and the limit is N/2 + 5 × sqrt(N/2). If the misfit of the first sample
after the burn-in is over the limit, this line follows `# accepted:`, and the exit code is still 0:

    # warning: the first sample's misfit is 29830.0013, over the limit of 150.0000. The chain may not have settled, or the sigmas may be too small.

No rule can tell for sure that a chain has settled. One that's stuck where the fit is nearly as
good, or a run that's too short, can still pass in silence, so compare a few chains before you trust
the layers.

## Several chains
`sample --chains K` runs from 1 to 256 chains, sets the stuck ones aside, and pools the rest. Chain
c is the one that seed S + c - 1 gives alone, where S is `--seed`, and seed 0 follows the largest.
Each has the whole burn-in and all the samples. Every chain's samples are printed in turn, after its
number, and then comes one summary:

    # chain step accepted misfit layer1_km layer2_km layer3_km
    ...
    # chain 1: seed 3, first misfit 29830.0013, set aside
    # chain 2: seed 4, first misfit 81.1725, kept
    ...
    # layer 1: 49.954 +/- 0.339 km, 95% from 49.272 to 50.619, R-hat 1.007
    ...
    # accepted: 7393 of 20000 (37.0%)
    # evaluations: 48000 (48000 used, 0 discarded, 0 canceled)
    # useful steps per evaluation: 1.000

- **Set aside.** A chain's first misfit is that of its first sample after the burn-in. With L
  layers, a chain is set aside if that's more than L/2 + 5 × sqrt(L/2) above the lowest of them all.
- **The pool** is the M samples of the kept chains. The layers and the acceptance count come from it
  alone, but the last two lines count every chain.
- **The 95% range** runs from the pool's k-th smallest thickness to its k-th largest, where k is
  M/40 rounded up.
- **R-hat** is near 1 when the kept chains agree. Each gives two halves, its first h samples and its
  last h, where h is `--samples` / 2, rounded down. If W is the mean of the halves' variances, and B
  the variance of their means, it's sqrt((h - 1)/h + B/W). Each variance divides by its count less
  one. It's `unknown` if h is under 2, or the layer varies within no half.

The warning of a poor fit goes by the lowest first misfit. If any R-hat is over 1.05 or unknown,
this line comes next, and the exit code is still 0:

    # warning: an R-hat is over 1.05 or unknown, so the spreads can't be trusted yet. Take more samples.

Chains that are all stuck alike can still pass in silence. They agree with each other, so none is
set aside and R-hat is near 1, and the only warning left is for a misfit that's over the limit.

The chains run one after another, each on all the threads. That takes about as long as K single
runs, and up to a quarter longer on four threads where steps are cheapest, as on mars below.

With `--chains`, memory grows with K × `--samples`, counting the chains that are set aside. It takes
12 to 15 bytes a sample when a third of the steps are accepted, and about 40 if nearly all are. More
layers hardly add to that. Eight chains of 10,000,000 samples on earth, below, take 1 GB and 23 s.

## The sample that fits best
`sample --best` adds one line to the summary, just before `# accepted:`, and changes nothing else.
It's the same with or without `--quiet`, and comes even when there's a warning.

    # best: step 9503, misfit 991.8647, layers 49.978427 599.963937 850.822865 km

That's the sample after the burn-in with the lowest misfit, compared before rounding. Of equal
misfits the earliest step wins, so a repeated sample is named where it first comes after the
burn-in, even if that step was a rejection. With `--chains`, it's the best of the pool, and the line
begins as in `# best: chain 4, step 60`. Of equal misfits the lowest chain wins, and then the
earliest step.

It holds one sample for each chain, and takes no time to speak of on earth or mars, below. But every
ray is traced for a sample that's too near the best for a sketch to tell, and the threads share that
work. It shows with one layer and many arrivals. On such a crust, `--best` adds nothing to a quiet
run with 5,000 arrivals, about 30% with 20,000, and 75% with 50,000. If the times are all early or
late, it can double the run with 20,000.

## The survey
It comes from a file or standard input, and may begin with one UTF-8 byte-order mark. Speeds are in
km/s, and can't fall with depth.

    radius 3390             # km
    layer 5.5 70            # speed, and a first guess at the thickness in km, from the top down
    core 7.8                # the speed of everything below
    arrival 20 162.1 0.5    # degrees from the quake, the first wave's travel time in seconds,
    arrival 60 441.3 0.5    # and that time's standard deviation

## Speed
These are for a machine with four cores and AVX-512, with every sample printed to a file.
`bench/surveys.py` writes the surveys.

| Survey | Samples | 1 thread | 2 threads | 4 threads | Memory on 4 |
|-|-|-|-|-|-|
| earth: 8 layers, 5,000 arrivals | 50,000 | 0.12 s | 0.07 s | 0.04 s | 4 MB |
| | 10,000,000 | 13 s | 7.2 s | 3.9 s | 7 MB |
| mars: 3 layers, 200 arrivals | 1,000,000 | 0.38 s | 0.24 s | 0.15 s | 4 MB |
| | 20,000,000 | 7.6 s | 4.8 s | 3.0 s | 5 MB |
| crusts: 2 layers, 20,000 arrivals | 1,000,000 | 10 s | 5.1 s | 2.7 s | 7 MB |
| `example --arrivals 100000` | 1,000,000 | 33 s | 17 s | 8.6 s | 8 MB |

The misfit is defined by tracing a ray to every station, but that's seldom needed:
- **A sketch** (`sketch.stet`) fits polynomials to a few rays, and gives the misfit with a bound on
  its error, in under a microsecond on these surveys. Every ray is traced (`tracing.stet`) only when
  16 times that error could change a decision, the warning or which sample is best, or twice that
  error a printed digit. The error is a worst case, and far too large among many arrivals. So once
  tracing has shown that for 16 near ties for the best in a row, later ones get a 16th of it.
- **A landscape** (`landscape.stet`) is a rougher model that predicts the decisions, so a worker
  can take up to 64 steps of a branch at once. Each of those is still evaluated.

The more arrivals there are, the more printed misfits need every ray traced. The threads share that,
but on the last two surveys above it's nearly all of the time, and `--quiet` is about ten times as
fast. With a million arrivals, 10,000 printed samples take 20 s on four threads.

Sketches don't help if two neighboring layers have nearly the same speed, if the data leave the
layers so loose that they keep jumping by more than a few kilometers, or if the sigmas are tiny.
Every ray is then traced, which takes 15 µs for 200 arrivals, and trying sketches adds little to
that. With only a handful of arrivals, one thread is quicker.

With one of the example's 200 arrivals an hour out, four threads are still two or three times as
fast as one. If it's one of 20,000 in a crust, they may save only a fifth of the time. If it's a
whole day out, they may save nothing.

More threads than cores slow it down, and far more can all but stop it. On four cores, a run that
takes 0.08 s on 4 threads takes 0.3 s on 16, 1.6 s on 64 and 75 s on 256. It hasn't been timed on
more than four cores.

## What's proved and what's tested
The proofs compare the program with the *plain chain* (`plain.stet`): one thread's Metropolis loop,
which traces every ray. A *traced misfit* is the one that it would find. A *job* is a few steps along
one branch, which a worker thread evaluates. A step is *in doubt* if sketches can't decide it, and a
worker then traces its rays.

The proofs are about the program's parts, and all of them leave these gaps:
- Reading the survey, the random draws and the ray tracing are only tested. The plain chain shares
  them, so it would share their mistakes.
- Joining the parts up is only tested: passing on the options, the samples and the printed lines.
- The summary's text is only tested, apart from the digits of the acceptance rate. What's proved is
  the choices and numbers that it's given.
- The rules on threads are proved for each call to the tree that they share. That those calls come
  one at a time, that waiting threads wake, and so that a run ends, is only tested.
- No proof rules out a panic.

**Proved, if the sketches are accurate.** These suppose that each misfit which the chain uses is
finite, and within 16 times its estimated error of the traced one. That is only tested. It covers an
error that's been narrowed for `--best`, and a misfit that a worker traces, which has to be exact.
- The chain is the plain chain, on any number of threads and whichever finishes first. Each sample
  has exactly its layers and its decision, and a misfit that's within that margin.
- Each decision is the one that the Metropolis rule gives for the traced misfits: accept if the
  misfit rises by less than -ln(luck), where luck is the step's random draw.
- Every sample is a possible planet.
- A single chain warns just when its first sample after the burn-in has a traced misfit over the
  limit. With `--chains`, that traced misfit is the chain's first misfit. Both hold with or without
  `--quiet`.
- `--best` picks a sample after the burn-in, with its step, layers and traced misfit. None of the
  others has a lower traced misfit, and no earlier one has the same. That holds with or without
  `--quiet`. Without `--best`, none is picked.
- The tree never cancels a job that the plain chain is going to reach.
- The tree can't get stuck. The thread that prints only waits while a worker has the chain's next
  step. That worker's result moves the chain on or puts the step in doubt, and settling a doubt
  always moves it on.

**Proved, however accurate the sketches are**
- Each job goes to the available branch with the highest estimated chance. Printing, settling a
  doubt or making a landscape may come first. The estimate takes all but the last of a job's steps
  as certain, and how it's made is only tested.
- A free worker only waits if no branch is available, the tree is full, or printing is far behind.
- A worker only reports on work that it was given. A discarded job never comes back, and its result
  changes nothing but the count of evaluations.
- After each result, the tree keeps no branch that a decided step rules out. A step is decided once
  its two misfits settle it, even ahead of the chain. How soon a worker then stops is only tested.
- Each step adds one sample, which is never changed. The thread that prints is handed them all, once
  and in order.
- Each sample after the burn-in is counted once, and the acceptance count is the number of those
  that were accepted. That holds with or without `--best`.
- A percentage's digits are the exact fraction's, rounded to one place with a tie going up. That the
  acceptance line passes it the two counts is only tested.
- Unless the run is quiet, each of those samples gets one line, in order, with its step, decision,
  misfit and layers, and with `--chains` its chain's number. This supposes that a misfit which is
  traced again for printing equals the plain chain's, which is only tested.
- A misfit is only printed from a sketch if every number within twice its estimated error rounds to
  the same digits. So its digits are the traced misfit's only if the sketch is that accurate. That's
  a tighter margin than the 16 above, and is also only tested.

**Proved of the summary of several chains,** if their misfits are finite
- A chain is set aside just when another's first misfit is lower by more than L/2 + 5 × sqrt(L/2).
  Some chain is always kept.
- The pool holds the kept chains and nothing of the others. Its counts of samples and acceptances
  are the sums of theirs.
- A 95% range's ends are the k-th smallest and k-th largest of the thicknesses that were stored for
  the kept chains, repeats included. That those are the samples' thicknesses is only tested.
- The pool's best sample is the best of a kept chain. No kept chain's best has a lower misfit, and
  no earlier kept chain's has the same.
- It warns of a poor fit just when every chain's first misfit is over the limit.

**Checked at run time**
- Each batch of samples to be printed begins where the last one ended.
- A job's result is only used if it starts from the chain's own step and layers, and each step is
  decided by an evaluation of the very depth that it proposes.
- Traced misfits decide a step that was in doubt.
- A job reports only once, and a result that a cancel cut short is never used.
- Indexes and integer arithmetic, where the compiler couldn't prove them safe.

**Only tested**
- A sketch's misfit is within its error of the traced one. That error is an estimate, and not a
  theorem. In 85 million random evaluations, the true error reached 0.997 of it. A narrowed error
  is tested in the same way, on far fewer.
- Tracing in vector lanes gives the same bits as the plain loop, even when it leaves out shells that
  a sketch says can't be first.
- The whole command gives a plain Metropolis loop's output, on simulated threads and real ones. That
  covers what the proofs leave out: setting up the chain from the options, passing samples and lines
  along, and the heading. The loop compares luck with the likelihood ratio itself.
- The digits are those that `to_fixed` gives.
- The summary's text, its means and spreads, and its counts of evaluations. That includes the
  warning's words and numbers, and that it reaches its place in the output.
- With `--chains`, the whole output is that of a slow model, which keeps every sample of the plain
  loop. That covers each chain's seed and number, the pool's means and spreads, R-hat and its
  warning, and the summary's text. The last two lines are tested to count every chain.
- The best line's text, its chain's number and its place, and that `--best` changes nothing else in
  the summary. They're compared with the plain loop's, on ties and near ties too, and with the built
  program's own samples.
- A survey is read as written, with or without a byte-order mark, and a bad one is refused.
- The estimated chances beat always guessing a rejection, and a landscape's waste few evaluations.
- Every thread stops once output is lost, and no later chain starts.
- The samples have the mean and spread that integrating the posterior gives.
- Travel times agree with the textbook formulas, and with a search for the quickest path.
- Threads have what they need to speed it up. On the example, nearly every simulated thread has a
  job at any time, and once the chain has settled, jobs are long and few evaluations are wasted. A
  landscape guesses well whichever arrival is up to two hours out. The thread that prints is left
  little of the tracing for digits and for the best sample.
- Making sketches costs little more than tracing every ray would, going by a count of the work.

How much time the threads save, and what `--best` costs in time and memory, is neither proved nor
tested, and is only measured by hand.
