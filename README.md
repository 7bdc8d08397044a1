# ahead

Estimates a planet's layer thicknesses from the arrival times of quakes, with one Metropolis chain.
Each step of such a chain depends on the last, so `ahead` speeds it up by guessing. It keeps a tree
of the accept-or-reject decisions to come, gives each free thread the likeliest open branch, and
cancels work on branches that get ruled out. For a given seed, the chain is the same on any number
of threads.

    stet build -o tmp/ahead
    tmp/ahead example > tmp/survey    # a made-up planet, with layers of 50, 600 and 850 km
    tmp/ahead sample tmp/survey

That prints each sample after the burn-in, and then a summary:

    # step accepted misfit layer1_km layer2_km layer3_km
    2001 0 992.0418 49.960551 600.185212 850.584100
    ...
    12000 0 992.7809 50.067922 599.363363 851.555781
    # layer 1: 49.963 +/- 0.105 km
    # layer 2: 600.023 +/- 0.442 km
    # layer 3: 850.793 +/- 0.739 km
    # accepted: 3492 of 10000 (34.9%)
    # evaluations: 13095 (12000 used, 1053 discarded, 42 canceled)
    # useful steps per evaluation: 0.916

Each layer has its mean and standard deviation. A discarded evaluation finished but wasn't needed,
and a canceled one was handed out but never finished. Only the last two lines vary from run to run.

`sample` takes `--samples`, `--burn-in`, `--seed`, `--threads` and `--quiet`, which `sample --help`
explains. It exits with 1 for a bad survey, 2 for a bad option or an unreadable file, and 3 if output
was lost.

## The survey
It comes from a file or standard input. Speeds are in km/s, and can't fall with depth.

    radius 3390             # km
    layer 5.5 70            # speed, and a first guess at the thickness in km, from the top down
    core 7.8                # the speed of everything below
    arrival 20 162.1 0.5    # degrees from the quake, the first wave's travel time in seconds,
    arrival 60 441.3 0.5    # and that time's standard deviation

## Speed
These are for a machine with four cores and AVX-512, with every sample printed to a file.
`bench/surveys.py` writes the surveys.

| Survey | Samples | 1 thread | 2 threads | 4 threads | Memory on 4 |
|-|-|-|-|-|-|
| earth: 8 layers, 5,000 arrivals | 50,000 | 0.09 s | | 0.04 s | 4 MB |
| | 10,000,000 | 9.9 s | 5.2 s | 3.0 s | 6 MB |
| mars: 3 layers, 200 arrivals | 1,000,000 | 0.30 s | | 0.14 s | 4 MB |
| | 20,000,000 | 6.5 s | 3.6 s | 2.3 s | 5 MB |

The misfit is defined by tracing a ray to every station, but that's seldom needed:
- **A sketch** (`sketch.stet`) fits polynomials to a few rays, and gives the misfit with a bound on
  its error, in under a microsecond on these surveys. Every ray is traced (`tracing.stet`) only when
  that error could change a decision or a printed digit.
- **A landscape** (`landscape.stet`) is a rougher model that predicts the decisions, so a worker
  can take up to 64 steps of a branch at once. Each of those is still evaluated.

Sketches don't help if two neighboring layers have nearly the same speed, if the data leave the
layers so loose that they keep jumping by more than a few kilometers, or if the sigmas are tiny.
Every ray is then traced, which takes 15 µs for 200 arrivals. With only a handful of arrivals, one
thread is quicker. More threads than cores slow it down.

## What's proved and what's tested
**Proved**
- A job goes on the open branch with the highest estimated chance, within the tree's reach. The tree
  refuses a job only if there's no such branch, or it's full. The estimate takes all but the last of
  a job's steps as certain. When workers print, or wait for printing, is only tested.
- A result whose job is no longer in the tree changes nothing but the count of evaluations. That
  jobs are told apart, and that the right ones leave the tree, is only tested.
- A rejected step leaves the chain's layers and misfit alone and records no move, and an accepted
  one takes and records those that were evaluated. A step that's in doubt changes nothing. Turning
  the moves into printed samples is only tested.
- Counting a sample adds to the acceptances only if it's said to be accepted.

**Checked at run time**
- A job's result is only used if it starts from the chain's own step and layers, and each step is
  decided by an evaluation of the very depth that it proposes. Any other result would stop the
  program before it became a sample.
- Indexes and integer arithmetic, where the compiler couldn't prove them safe.

**Only tested**
- The whole chain equals a plain Metropolis loop's, under generated orders of events, simulated
  threads and real ones. Runs finish, and print the right samples and summary.
- A sketch's misfit is within its error of the traced one. That error is a cautious estimate, and not
  a theorem, so a decision has to hold for 16 times as much. Tracing in vector lanes gives the same
  bits as the plain loop.
- Just the branches that are ruled out get canceled, and the estimated chances beat always guessing
  a rejection.
- Every sample is a possible planet, and the samples have the mean and spread that integrating the
  posterior gives.
- Travel times agree with the textbook formulas, and with a search for the quickest path.
