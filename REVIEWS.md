# Reviews

## 2027-01-09, at ce48c1a
One bug, which costs time. No wrong sample, summary or exit code was found, and no panic. Times are
for a `stet build` on four cores.

### Bug: with many arrivals, threads don't speed up a run that prints its samples
    ahead example --arrivals 200000 > survey
    ahead sample survey -n 1000000 -j 4 > samples

**The right answer.** Four threads should be clearly faster than one. That's what SPEC.md says the
command is for, and NOTES.md's rule 9 promises it "within the limits that README.md gives". Those
limits don't include a large survey, or printing, which is the default.

**What it did.** It took 201 s, with about one core busy (204 s of processor time). One thread takes
203 s, and the same chain takes 1.1 s with `--quiet`. It shows on smaller surveys too. Where the
output of 1, 2 and 4 threads was compared, it was the same.

| `--arrivals` | `--samples` | `-j 1` | `-j 4` | `-j 4 --quiet` |
|-|-|-|-|-|
| 20,000 | 1,000,000 | 2.2 s | 1.4 s | 0.4 s |
| 50,000 | 1,000,000 | 7.2 s | 6.1 s | 0.4 s |
| 100,000 | 1,000,000 | 28 s | 29 s | 0.5 s |
| 200,000 | 1,000,000 | 203 s | 201 s | 1.1 s |
| 1,000,000 | 10,000 | 69 s | 64 s | 4.9 s |

A crust of two layers with 20,000 arrivals within 10 degrees is as bad: a million samples take 11.4 s
on one thread and 10.4 s on four, against 0.3 s with `--quiet`.

### For the owner to decide
README.md names each of these gaps, so they aren't counted as bugs.

1. **A stuck chain can give wrong layers with a small spread, and no warning.** The times below come
   from layers of 300, 300 and 600 km. `sample -q` gives 391.441 +/- 3.393, 10.673 +/- 9.400 and
   752.889 +/- 7.273 km in silence. With the true layers as its first guess, it finds them, and
   `--chains 4` does warn. Of 1,368 small surveys with poor first guesses, 16 left a single chain
   more than 8 spreads from the truth in silence.

       radius 3390
       layer 5.5 900
       layer 7.8 900
       layer 9 300
       core 10.5
       arrival 3 32.65849 0.5
       arrival 8 85.61149 0.5
       arrival 13 138.9151 0.5
       arrival 17 181.39223 0.5
       arrival 32 301.53109 0.5
       arrival 34 313.67395 0.5
       arrival 60 457.76142 0.5
       arrival 62 467.5731 0.5
       arrival 77 530.55944 0.5
       arrival 83 551.11864 0.5
       arrival 92 581.2093 0.5
       arrival 97 596.82874 0.5

2. **`--best` can make a one-layer survey four times slower.** Take a 35 km crust at 6 km/s over
   8 km/s, with 20,000 arrivals within 10 degrees and sigmas of 0.3 s. `-q -j 4 -n 20000000` takes
   3.0 s, and 12.6 s with `--best`. The ticket asks for "little time" on "an ordinary survey". Is
   this one?
3. **`--threads` far over the number of cores all but stops a run.** On `example --arrivals 3`,
   `sample -q` takes 0.03 s on 4 threads and 97 s on 256. Nothing tells the user why.

### What was tried
- About 13,000 random surveys, four in ten of them at the edges of what's allowed: equal speeds,
  hair-thin layers, tiny sigmas, and stations in one place or at 0 and 180 degrees. Runs on 1, 2 and
  3 threads, quiet or not, matched a build with sketches turned off. So did 60,000 samples on each of
  five larger surveys. On the ordinary ones, the last misfit matched a separate ray tracer's.
- 400 runs with `--chains` and `--best`. Each chain matched its seed's single run, and the summary
  matched one worked out from the printed samples. A long run matched an integrated posterior.
- Windows and old Mac line ends, tabs, a byte-order mark, UTF-16, odd numbers, and a survey that's
  empty, doubled, cut short, reversed, linked or the program's own output.
- Bad options, the largest seed, a full disk, a file size limit, closed input and output, 100 layers,
  a million arrivals, and four runs at once.

## 2027-01-09, a second review, at 56a5655
Two new bugs: one costs time, and the other gets a last digit wrong. No wrong sample or panic was
found. The code hasn't changed, so the bug above is still open. Times are on four cores again.

### Bug: one badly wrong arrival time makes four threads five times slower than one
This makes one arrival an hour late, as a slip in a station's time zone would.

    ahead example --arrivals 200 | sed 's/ 363.549 / 3963.549 /' > survey
    ahead sample survey -q -n 20000000 -j 4

**The right answer.** Four threads should be faster than one, by NOTES.md's rule 9. None of
README.md's limits applies: there are 200 arrivals, the speeds are well apart, the sigmas are 0.5 s,
the spreads are under 2 km, and there's a core for each thread.

**What it did.** It took 53 s with all four cores busy, against 9.5 s on one thread. A thread for
each core is the default. The layers are the same either way, and the warning of a poor fit does come
at the end.

| That arrival's time | `-j 1` | `-j 2` | `-j 4` | Useful steps per evaluation on 4 |
|-|-|-|-|-|
| 363.549, as it was | 20 s | 14 s | 6.5 s | 0.97 |
| 3963.549, an hour late | 9.5 s | 19 s | 53 s | 0.44 |
| 3635.49, with the point misplaced | 12 s | 26 s | 51 s | 0.46 |

Four threads were slower for each of eight arrivals that were made an hour late in turn, and for
eight of eight on the benchmark's mars. With 2,000 or 5,000 arrivals, it happened for 3 of 16. An
error of 20 minutes in the arrival above still leaves four threads faster, and one of 30 doesn't.

### Bug: some ties in the acceptance rate are rounded down
    ahead example | ahead sample -q --seed 16

**The right answer.** `# accepted: 2745 of 10000 (27.5%)`. The rate is exactly 27.45%, and NOTES.md
says that "an acceptance rate that's an exact tie is rounded up, with or without `--chains`".

**What it did.** It printed `# accepted: 2745 of 10000 (27.4%)`, with `--chains 1` too. Seeds 67, 73,
84 and 90 do likewise, while seed 22 rounds 33.45% up to 33.5%.

### For the owner to decide
README.md names both of these gaps, so they aren't counted as bugs.

1. **Layers of nearly the same speed can cost six times what tracing every ray does.** README.md
   only says that sketches "don't help" there. Add this line to a copy of `bench/surveys.py`:

       write("weak", 3390, [8, 8.01, 8.02, 8.03], *mars[2:], 2000, degrees=180)

   `sample weak -q -n 100000` takes 44 s on one thread and 25 s on four. A build with sketches turned
   off gives the same layers in 7.8 s and 3.1 s. One random survey was 19 times slower than that
   build.
2. **Eight chains can agree on too narrow a range, with no warning.** The times below come from
   layers of 300, 300 and 850 km. `sample -q --chains 8` keeps all eight, and gives layer 2 as
   351.882 +/- 8.126 km, 95% from 336.114 to 368.419, with an R-hat of 1.010. With `-n 300000`, some
   chains find a second good fit, the range starts at 224.992 km, and it warns. That's rare: of
   5,541 small surveys with poor first guesses, four were about 5 or more spreads from the truth in
   silence.

       radius 3390
       layer 5.5 90
       layer 7.8 450
       layer 9 1275
       core 10.5
       arrival 1.2 12.0727118 0.5
       arrival 8.3 89.1032241 0.5
       arrival 39.7 349.537223 0.5
       arrival 51.5 413.89818 0.5
       arrival 67.2 493.908999 0.5
       arrival 71.7 515.475641 0.5
       arrival 78.4 547.378119 0.5
       arrival 81.6 561.94022 0.5

### What was tried
- 1,623 random surveys of 130 to 9,000 arrivals and up to 14 layers, many with bad data: outliers, a
  clock that's off, S waves taken for P, times in the wrong unit, and sigmas that differ a
  thousandfold. With `--best`, and some with `--chains`, runs on 1 and 2 threads matched a build with
  sketches turned off, and so did quiet runs.
- One thread against four on 21 kinds of survey, such as marine, lunar, regional, distant stations
  only, and 12 to 80 layers. Four were faster on all but the one with an outlier.
- Layers a few meters thick, on radii up to 1e9 km. They came out as the flat-earth formulas say.
- A survey from a named pipe, `/dev/stdin` or `<(…)`, and file names that begin with a dash or aren't
  UTF-8. A slow reader, a pipe that doesn't block, and SIGINT, SIGTERM and SIGHUP during a run.
- Runs held to one core or two, and under valgrind, which has no AVX-512 and gave the same bytes.
- One to three samples with no burn-in, 256 chains, and 300,000,000 samples, which took 9 MB.
