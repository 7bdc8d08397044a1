# ahead

Estimates a planet's layer thicknesses from the arrival times of quakes, with one Metropolis chain.
Each step of such a chain depends on the last, so `ahead` speeds it up by guessing. It keeps a tree
of the accept-or-reject decisions to come, gives each free thread the likeliest open branch, and
cancels work on branches that get ruled out. For a given seed, the chain is the same on any number
of threads.

    stet build -o tmp/ahead
    tmp/ahead example > tmp/survey    # a made-up planet, with layers of 50, 600 and 850 km
    tmp/ahead sample tmp/survey

That prints each sample after the burn-in, and then a summary:

    # step accepted misfit layer1_km layer2_km layer3_km
    2001 0 992.0418 49.960551 600.185212 850.584100
    ...
    12000 0 992.7809 50.067922 599.363363 851.555781
    # layer 1: 49.963 +/- 0.105 km
    # layer 2: 600.023 +/- 0.442 km
    # layer 3: 850.793 +/- 0.739 km
    # accepted: 3492 of 10000 (34.9%)
    # evaluations: 19286 (12000 used, 1300 discarded, 5986 canceled)
    # useful steps per evaluation: 0.622

Each layer has its mean and standard deviation. A discarded evaluation finished but wasn't needed,
and a canceled one was stopped early. Only the last two lines vary from run to run.

`sample` takes `--samples`, `--burn-in`, `--seed`, `--threads` and `--quiet`, which `sample --help`
explains. It exits with 1 for a bad survey, 2 for a bad option or an unreadable file, and 3 if output
was lost.

## The survey
It comes from a file or standard input. Speeds are in km/s, and can't fall with depth.

    radius 3390             # km
    layer 5.5 70            # speed, and a first guess at the thickness in km, from the top down
    core 7.8                # the speed of everything below
    arrival 20 162.1 0.5    # degrees from the quake, the first wave's travel time in seconds,
    arrival 60 441.3 0.5    # and that time's standard deviation

## Speed
These are the gains over `--threads 1`, which is a plain loop, on a machine with four cores.

| Arrivals | One evaluation | 2 threads | 4 threads |
|-|-|-|-|
| 50 | 10 µs | 1.5x | 2.2x |
| 2,000 | 200 µs | 1.7x | 2.8x |
| 20,000 | 2 ms | 1.8x | 3.0x |

With only a handful of arrivals, one thread is quicker. More threads than cores slow it down.

## What's proved and what's tested
**Proved**
- A free worker's job goes on the open branch with the highest estimated chance, within the tree's
  reach. It's refused a job only if there's no such branch, or the tree is full.
- A result whose job is no longer in the tree changes nothing but the count of evaluations. That
  jobs are told apart, and that the right ones leave the tree, is only tested.
- A rejected step repeats the last sample's layers and misfit, and an accepted one takes those that
  were evaluated. Counting a sample adds to the acceptances only if it was accepted.

**Checked at run time**
- Every step is decided by an evaluation of exactly the layers that it proposes. Any other result
  would stop the program before it became a sample.
- Indexes and integer arithmetic, where the compiler couldn't prove them safe.

**Only tested**
- The whole chain equals a plain Metropolis loop's, under generated orders of events, simulated
  threads and real ones. Runs finish, and print the right samples and summary.
- Just the branches that are ruled out get canceled, and the estimated chances beat always guessing
  a rejection.
- Every sample is a possible planet, and the samples have the mean and spread that integrating the
  posterior gives.
- Travel times agree with the textbook formulas, and with a search for the quickest path.
