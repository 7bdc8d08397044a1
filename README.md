# ahead

`ahead` estimates how thick a planet's layers are, from the times at which a quake's first wave
reaches stations on the surface. It starts from a guess, proposes a small random change, and accepts
or rejects that by how well the layers then explain the times. Thousands of such steps make a
*Metropolis chain*. The layers after each step are one *sample*, and the samples together show both
the likely thicknesses and how uncertain they are.

A chain is slow, because each step depends on the last, so `ahead` speeds it up by guessing. It
keeps a tree of the decisions to come, gives each free thread the likeliest open branch, and cancels
work on branches that get ruled out. For a given seed, the chain is the same on any number of
threads.

Two more words come up throughout:
- The *misfit* says how badly some layers explain the times, so lower is better. Take each observed
  time's difference from the predicted one, divide it by that time's standard deviation, and square
  it. The misfit is half the sum of those squares.
- The *burn-in* is the chain's first steps, in which it moves away from the first guess and tunes
  the size of its changes. Those steps aren't printed, and don't count toward the estimates.

## A first run
Run these commands in the project's folder. They build the program, make up the arrival times of a
planet whose layers are really 50, 600 and 850 km thick, and estimate the layers from those times.

    stet build -o tmp/ahead
    tmp/ahead example > tmp/survey
    tmp/ahead sample tmp/survey > tmp/samples

The output has a line for each sample after the burn-in. It gives the step's number, a 1 if the
change was accepted or a 0 if it wasn't, the misfit, and each layer's thickness.

    $ head -n 3 tmp/samples
    # step accepted misfit layer1_km layer2_km layer3_km
    2001 0 992.0418 49.960551 600.185212 850.584100
    2002 0 992.0418 49.960551 600.185212 850.584100

It ends with a summary, which gives each layer's mean and standard deviation.

    $ tail -n 6 tmp/samples
    # layer 1: 49.963 +/- 0.105 km
    # layer 2: 600.023 +/- 0.442 km
    # layer 3: 850.793 +/- 0.739 km
    # accepted: 3492 of 10000 (34.9%)
    # evaluations: 13095 (12000 used, 1053 discarded, 42 canceled)
    # useful steps per evaluation: 0.916

Your last two lines will differ, and they're the only ones that vary from run to run. They say how
well the threads guessed. An *evaluation* works out the misfit of one proposed change. A discarded
one finished but wasn't needed, and a canceled one was handed out but never finished.

## The survey
The input is called a survey. It gives the planet's radius, each layer's wave speed and a first
guess at its thickness, and the arrival times. Each time comes with its standard deviation, which is
called its *sigma*. Here's a small one:

    radius 3390             # km
    layer 5.5 70            # speed, and a first guess at the thickness in km, from the top down
    core 7.8                # the speed of everything below
    arrival 20 162.1 0.5    # degrees from the quake, the first wave's travel time in seconds,
    arrival 60 441.3 0.5    # and that time's sigma

Speeds are in km/s. They're taken as known, and can't fall with depth. The survey comes from a file
or from standard input, and may begin with one UTF-8 byte-order mark.

## Options
`sample` takes these options, which `tmp/ahead sample --help` also lists.

| Option | What it does | Default |
|-|-|-|
| `-n`, `--samples N` | It keeps N samples after the burn-in. | 10,000 |
| `--burn-in N` | It takes N steps before those. | 2,000 |
| `--seed N` | It picks the chain's random numbers. | 1 |
| `--chains K` | It runs from 1 to 256 chains, and pools them. | One chain, with no pooling |
| `-j`, `--threads N` | It uses from 1 to 256 threads. | One for each core |
| `-q`, `--quiet` | It prints only the summary. | Off |
| `--best` | It adds the sample that fits best to the summary. | Off |

The command exits with 1 for a bad survey, 2 for a bad option or an unreadable file, 3 if output was
lost, and 141 if its reader went away.

## When the fit is poor
A poor first guess can leave the chain stuck far from the truth. With N arrivals, the right layers
have a misfit of about N/2, and the limit is N/2 + 5 × sqrt(N/2). If the misfit of the first sample
after the burn-in is over the limit, the summary has a warning, and the exit code is still 0. These
commands spoil the example's first guess, and get that warning:

    $ tmp/ahead example --arrivals 200 | sed 's/5.5 70$/5.5 500/; s/7.8 550$/7.8 1500/' > tmp/poor
    $ tmp/ahead sample tmp/poor --seed 3 --quiet --threads 1
    # layer 1: 197.990 +/- 0.621 km
    # layer 2: 0.029 +/- 0.028 km
    # layer 3: 1303.626 +/- 2.876 km
    # accepted: 3386 of 10000 (33.9%)
    # warning: the first sample's misfit is 29830.0013, over the limit of 150.0000. The chain may not have settled, or the sigmas may be too small.
    # evaluations: 12000 (12000 used, 0 discarded, 0 canceled)
    # useful steps per evaluation: 1.000

No rule can tell for sure that a chain has settled. One that's stuck where the fit is nearly as
good, or a run that's too short, can still pass in silence, so compare a few chains before you trust
the layers.

## Several chains
`--chains K` runs K chains, sets the stuck ones aside, and pools the rest. Chain c is the one that
seed S + c - 1 gives alone, where S is `--seed`, and seed 0 follows the largest. Each has the whole
burn-in and all the samples. Unless the run is quiet, every chain's samples are printed in turn,
each line beginning with its chain's number. Then comes one summary:

    $ tmp/ahead sample tmp/poor --seed 3 --chains 4 --quiet --threads 1
    # chain 1: seed 3, first misfit 29830.0013, set aside
    # chain 2: seed 4, first misfit 81.1725, kept
    # chain 3: seed 5, first misfit 29801.4434, set aside
    # chain 4: seed 6, first misfit 79.3884, kept
    # layer 1: 49.954 +/- 0.339 km, 95% from 49.272 to 50.619, R-hat 1.007
    # layer 2: 602.444 +/- 1.498 km, 95% from 599.590 to 605.323, R-hat 1.004
    # layer 3: 843.592 +/- 2.354 km, 95% from 839.094 to 848.268, R-hat 1.001
    # accepted: 7393 of 20000 (37.0%)
    # evaluations: 48000 (48000 used, 0 discarded, 0 canceled)
    # useful steps per evaluation: 1.000

- **A chain's first misfit** is that of its first sample after the burn-in. With L layers, a chain
  is set aside if that's more than L/2 + 5 × sqrt(L/2) above the lowest of them all.
- **The pool** is the M samples of the kept chains. The layers and the acceptance count come from it
  alone, but the last two lines count every chain.
- **The 95% range** runs from the pool's k-th smallest thickness to its k-th largest, where k is
  M/40 rounded up.
- **R-hat** is near 1 when the kept chains agree. Each gives two halves, its first h samples and its
  last h, where h is `--samples` / 2, rounded down. If W is the mean of the halves' variances, and B
  the variance of their means, it's sqrt((h - 1)/h + B/W). Each variance divides by its count less
  one. It's `unknown` if h is under 2, or the layer varies within no half.

The warning of a poor fit goes by the lowest first misfit. If any R-hat is over 1.05 or unknown,
another warning comes next, and the exit code is still 0:

    $ tmp/ahead sample tmp/poor --seed 3 --chains 4 --samples 100 | grep warning
    # warning: an R-hat is over 1.05 or unknown, so the spreads can't be trusted yet. Take more samples.

Chains that are all stuck alike can still pass in silence. They agree with each other, so none is
set aside and R-hat is near 1, and the only warning left is for a misfit that's over the limit.

## The sample that fits best
`--best` adds one line to the summary, just before `# accepted:`, and changes nothing else. The line
is the same with or without `--quiet`, and comes even when there's a warning.

    $ tmp/ahead sample tmp/survey --best | grep best
    # best: step 9503, misfit 991.8647, layers 49.978427 599.963937 850.822865 km

That's the sample after the burn-in with the lowest misfit. Misfits are compared before rounding, so
an earlier sample may be printed with the same one. Of equal misfits the earliest step wins, so a
repeated sample is named where it first comes after the burn-in, even if that step was a rejection.

With `--chains`, it's the best of the pool, so it never comes from a chain that's set aside. Of
equal misfits the lowest chain wins, and then the earliest step.

    $ tmp/ahead sample tmp/poor --seed 3 --chains 4 --best | grep best
    # best: chain 4, step 10467, misfit 78.7026, layers 49.972404 602.388786 843.469555 km

## Speed and memory
These figures are for a machine with four cores and AVX-512, with every sample printed to a file.
`python3 bench/surveys.py` writes the named surveys into the current folder. Each row then times a
command such as `tmp/ahead sample earth --samples 50000 --threads 4 > tmp/samples`.

| Survey | Samples | 1 thread | 2 threads | 4 threads | Memory on 4 |
|-|-|-|-|-|-|
| earth: 8 layers, 5,000 arrivals | 50,000 | 0.12 s | 0.07 s | 0.04 s | 4 MB |
| | 10,000,000 | 13 s | 7.2 s | 3.9 s | 7 MB |
| mars: 3 layers, 200 arrivals | 1,000,000 | 0.38 s | 0.24 s | 0.15 s | 4 MB |
| | 20,000,000 | 7.6 s | 4.8 s | 3.0 s | 5 MB |
| crusts: 2 layers, 20,000 arrivals | 1,000,000 | 10 s | 5.1 s | 2.7 s | 7 MB |
| `example --arrivals 100000` | 1,000,000 | 33 s | 17 s | 8.6 s | 8 MB |

### Where the speed comes from
The misfit is defined by *tracing* a ray through the layers to every station (`tracing.stet`), but
that's seldom needed.
- **A sketch** (`sketch.stet`) fits polynomials to a few rays, and gives the misfit with a bound on
  its error, in under a microsecond on these surveys. Every ray is traced only when 16 times that
  error could change a decision, the warning or which sample is best, or twice that error a printed
  digit. The error is a worst case, and far too large among many arrivals. So once tracing has shown
  that for 16 near ties for the best in a row, it's *narrowed*, and later ones get a 16th of it.
- **A landscape** (`landscape.stet`) is a rougher model that predicts the decisions. So a thread can
  take up to 64 steps of a branch at once, as one *job*. Each of those steps is still evaluated.

### What's slow
**Many arrivals slow down printing.** The more there are, the more printed misfits need every ray
traced. The threads share that, but on the last two surveys above it's nearly all of the time, and
`--quiet` is about ten times as fast. With a million arrivals, 10,000 printed samples take 20 s on
four threads.

**Sketches don't always help.** They don't if two neighboring layers have nearly the same speed, if
the data leave the layers so loose that they keep jumping by more than a few kilometers, or if the
sigmas are tiny. Every ray is then traced, which takes 15 µs for 200 arrivals, and trying sketches
adds little to that.

**Threads don't always help.** With only a handful of arrivals, one thread is quicker. On the
example with 200 arrivals, one of them an hour out, four threads are still two or three times as
fast as one. If it's one of 20,000 in a crust, they may save only a fifth of the time. If it's a
whole day out, they may save nothing.

**More threads than cores slow it down,** and far more can all but stop it. On four cores, a run
that takes 0.08 s on 4 threads takes 0.3 s on 16, 1.6 s on 64 and 75 s on 256. It hasn't been timed
on more than four cores.

**Several chains run one after another,** each on all the threads. That takes about as long as K
single runs, and up to a quarter longer on four threads where steps are cheapest, as on mars. Memory
grows with K × `--samples`, counting the chains that are set aside. It takes 12 to 15 bytes a sample
when a third of the steps are accepted, and about 40 if nearly all are. More layers hardly add to
that. Eight chains of 10,000,000 samples on earth take 1 GB and 23 s.

**`--best` costs time with one layer and many arrivals.** It holds one sample for each chain, and
takes no time to speak of on earth or mars. But every ray is traced for a sample that's too near the
best for a sketch to tell, and the threads share that work. On a crust of one layer, `--best` adds
nothing to a quiet run with 5,000 arrivals, about 30% with 20,000, and 75% with 50,000. If the times
are all early or late, it can double the run with 20,000.

## What's proved and what's tested
`stet prove --thorough` checks the proofs, and `stet test --thorough --scripts` runs the tests.

The proofs compare the program with the *plain chain* (`plain.stet`), which is one thread's
Metropolis loop that traces every ray. A *traced misfit* is the one that it would find. A *worker*
is a thread that evaluates jobs. A step is *in doubt* if sketches can't decide it, and a worker then
traces its rays.

### What the proofs leave out
The proofs are about the program's parts, and all of them leave these gaps:
- Reading the survey, the random draws and the ray tracing are only tested. The plain chain shares
  them, so it would share their mistakes.
- Joining the parts up is only tested. That means passing on the options, the samples and the
  printed lines.
- The summary's text is only tested, apart from the digits of the acceptance rate. What's proved is
  the choices and numbers that it's given.
- The rules on threads are proved for each call to the tree that they share. That those calls come
  one at a time, that waiting threads wake, and so that a run ends, is only tested.
- No proof rules out a panic. Indexes and integer arithmetic are checked at run time, where the
  compiler couldn't prove them safe.

Some rules below are proved only **if the sketches are accurate**. Those suppose that each misfit
which the chain uses is finite, and within 16 times its estimated error of the traced one. That
covers an error that's been narrowed for `--best`, and a misfit that a worker traces, which has to
be exact. The other proved rules hold however accurate the sketches are.

### Your survey's misfits are worked out correctly
These are only tested:
- A survey is read as written, with or without a byte-order mark, and a bad one is refused.
- Travel times agree with the textbook formulas, and with a search for the quickest path.
- Tracing in vector lanes gives the same bits as the plain loop, even when it leaves out layers that
  a sketch says can't carry the first wave.
- A sketch's misfit is within its error of the traced one. That error is an estimate, and not a
  theorem. In 85 million random evaluations, the true error reached 0.997 of it. A narrowed error
  is tested in the same way, on far fewer.

### You get the plain chain, on any number of threads
These are proved, if the sketches are accurate:
- The chain is the plain chain, on any number of threads and whichever finishes first. Each sample
  has exactly its layers and its decision, and a misfit that's within 16 times its error.
- Each decision is the one that the Metropolis rule gives for the traced misfits. It accepts if the
  misfit rises by less than -ln(luck), where luck is the step's random draw.
- Every sample is a possible planet.

These are proved:
- A worker only reports on work that it was given. A discarded job never comes back, and its result
  changes nothing but the count of evaluations.
- Each step adds one sample, which is never changed.

These are checked at run time:
- A job's result is only used if it starts from the chain's own step and layers, and each step is
  decided by an evaluation of the very depth that it proposes.
- Traced misfits decide a step that was in doubt.
- A job reports only once, and a result that a cancel cut short is never used.

These are only tested:
- The whole command gives a plain Metropolis loop's output, on simulated threads and real ones. That
  covers what the proofs leave out: setting up the chain from the options, passing samples and lines
  along, and the heading. The loop compares luck with the likelihood ratio itself.
- The samples have the mean and spread that integrating the posterior gives.

### Each sample is printed once, with the right digits
These are proved:
- The thread that prints is handed all the samples, once and in order. That each batch begins where
  the last one ended is also checked at run time.
- Unless the run is quiet, each sample after the burn-in gets one line, in order, with its step,
  decision, misfit and layers, and with `--chains` its chain's number. This supposes that a misfit
  which is traced again for printing equals the plain chain's, which is only tested.
- A misfit is only printed from a sketch if every number within twice its estimated error rounds to
  the same digits. So its digits are the traced misfit's only if the sketch is that accurate. That's
  a tighter margin than the 16 above, and is also only tested.

It's only tested that the digits are those that Stet's `to_fixed` gives.

### The summary counts your samples, and warns of a poor fit
These are proved:
- Each sample after the burn-in is counted once, and the acceptance count is the number of those
  that were accepted. That holds with or without `--best`.
- A percentage's digits are the exact fraction's, rounded to one place with a tie going up. That the
  acceptance line passes it the two counts is only tested.

If the sketches are accurate, it's proved that a single chain warns just when its first sample after
the burn-in has a traced misfit over the limit. That holds with or without `--quiet`.

The summary's text, its means and spreads, and its counts of evaluations are only tested. That
includes the warning's words and numbers, and that it reaches its place in the output.

### Stuck chains stay out of the pool
If the sketches are accurate, it's proved that a chain's first misfit is the traced misfit of its
first sample after the burn-in, with or without `--quiet`.

These are proved, if the chains' misfits are finite:
- A chain is set aside just when another's first misfit is lower by more than L/2 + 5 × sqrt(L/2).
  Some chain is always kept.
- The pool holds the kept chains and nothing of the others. Its counts of samples and acceptances
  are the sums of theirs.
- A 95% range's ends are the k-th smallest and k-th largest of the thicknesses that were stored for
  the kept chains, repeats included. That those are the samples' thicknesses is only tested.
- The summary warns of a poor fit just when every chain's first misfit is over the limit.

It's only tested that the whole output is that of a slow model, which keeps every sample of the
plain loop. That covers each chain's seed and number, the pool's means and spreads, R-hat and its
warning, and the summary's text. The last two lines are tested to count every chain.

### The best line names the best sample
If the sketches are accurate, it's proved that `--best` picks a sample after the burn-in, with its
step, layers and traced misfit. None of the others has a lower traced misfit, and no earlier one has
the same. That holds with or without `--quiet`. Without `--best`, none is picked.

If the chains' misfits are finite, it's proved that the pool's best sample is the best of a kept
chain. No kept chain's best has a lower misfit, and no earlier kept chain's has the same.

The best line's text, its chain's number and its place are only tested, and so is the rule that
`--best` changes nothing else in the summary. They're compared with the plain loop's, on ties and
near ties too, and with the built program's own samples.

### The threads do useful work, and the run ends
These are proved:
- Each job goes to the available branch with the highest estimated chance. Printing, settling a
  doubt or making a landscape may come first. The estimate takes all but the last of a job's steps
  as certain, and how it's made is only tested.
- A free worker only waits if no branch is available, the tree is full, or printing is far behind.
- After each result, the tree keeps no branch that a decided step rules out. A step is decided once
  its two misfits settle it, even ahead of the chain. How soon a worker then stops is only tested.

These are proved, if the sketches are accurate:
- The tree never cancels a job that the plain chain is going to reach.
- The tree can't get stuck. The thread that prints only waits while a worker has the chain's next
  step. That worker's result moves the chain on or puts the step in doubt, and settling a doubt
  always moves it on.

These are only tested:
- Every thread stops once output is lost, and no later chain starts.
- The estimated chances beat always guessing a rejection, and a landscape's waste few evaluations.
  A landscape guesses well whichever arrival is up to two hours out.
- On the example, nearly every simulated thread has a job at any time. Once the chain has settled,
  jobs are long and few evaluations are wasted.
- The thread that prints is left little of the tracing for digits and for the best sample.
- Making sketches costs little more than tracing every ray would, going by a count of the work.

How much time the threads save, and what `--best` costs in time and memory, is neither proved nor
tested, and is only measured by hand.
