# Reviews

## 2027-01-09, at ce48c1a
One bug, which costs time. No wrong sample, summary or exit code was found, and no panic. Times are
for a `stet build` on four cores.

### Bug: with many arrivals, threads don't speed up a run that prints its samples
    ahead example --arrivals 200000 > survey
    ahead sample survey -n 1000000 -j 4 > samples

**The right answer.** Four threads should be clearly faster than one. That's what SPEC.md says the
command is for, and NOTES.md's rule 9 promises it "within the limits that README.md gives". Those
limits don't include a large survey, or printing, which is the default.

**What it did.** It took 201 s, with about one core busy (204 s of processor time). One thread takes
203 s, and the same chain takes 1.1 s with `--quiet`. It shows on smaller surveys too. Where the
output of 1, 2 and 4 threads was compared, it was the same.

| `--arrivals` | `--samples` | `-j 1` | `-j 4` | `-j 4 --quiet` |
|-|-|-|-|-|
| 20,000 | 1,000,000 | 2.2 s | 1.4 s | 0.4 s |
| 50,000 | 1,000,000 | 7.2 s | 6.1 s | 0.4 s |
| 100,000 | 1,000,000 | 28 s | 29 s | 0.5 s |
| 200,000 | 1,000,000 | 203 s | 201 s | 1.1 s |
| 1,000,000 | 10,000 | 69 s | 64 s | 4.9 s |

A crust of two layers with 20,000 arrivals within 10 degrees is as bad: a million samples take 11.4 s
on one thread and 10.4 s on four, against 0.3 s with `--quiet`.

### For the owner to decide
README.md names each of these gaps, so they aren't counted as bugs.

1. **A stuck chain can give wrong layers with a small spread, and no warning.** The times below come
   from layers of 300, 300 and 600 km. `sample -q` gives 391.441 +/- 3.393, 10.673 +/- 9.400 and
   752.889 +/- 7.273 km in silence. With the true layers as its first guess, it finds them, and
   `--chains 4` does warn. Of 1,368 small surveys with poor first guesses, 16 left a single chain
   more than 8 spreads from the truth in silence.

       radius 3390
       layer 5.5 900
       layer 7.8 900
       layer 9 300
       core 10.5
       arrival 3 32.65849 0.5
       arrival 8 85.61149 0.5
       arrival 13 138.9151 0.5
       arrival 17 181.39223 0.5
       arrival 32 301.53109 0.5
       arrival 34 313.67395 0.5
       arrival 60 457.76142 0.5
       arrival 62 467.5731 0.5
       arrival 77 530.55944 0.5
       arrival 83 551.11864 0.5
       arrival 92 581.2093 0.5
       arrival 97 596.82874 0.5

2. **`--best` can make a one-layer survey four times slower.** Take a 35 km crust at 6 km/s over
   8 km/s, with 20,000 arrivals within 10 degrees and sigmas of 0.3 s. `-q -j 4 -n 20000000` takes
   3.0 s, and 12.6 s with `--best`. The ticket asks for "little time" on "an ordinary survey". Is
   this one?
3. **`--threads` far over the number of cores all but stops a run.** On `example --arrivals 3`,
   `sample -q` takes 0.03 s on 4 threads and 97 s on 256. Nothing tells the user why.

### What was tried
- About 13,000 random surveys, four in ten of them at the edges of what's allowed: equal speeds,
  hair-thin layers, tiny sigmas, and stations in one place or at 0 and 180 degrees. Runs on 1, 2 and
  3 threads, quiet or not, matched a build with sketches turned off. So did 60,000 samples on each of
  five larger surveys. On the ordinary ones, the last misfit matched a separate ray tracer's.
- 400 runs with `--chains` and `--best`. Each chain matched its seed's single run, and the summary
  matched one worked out from the printed samples. A long run matched an integrated posterior.
- Windows and old Mac line ends, tabs, a byte-order mark, UTF-16, odd numbers, and a survey that's
  empty, doubled, cut short, reversed, linked or the program's own output.
- Bad options, the largest seed, a full disk, a file size limit, closed input and output, 100 layers,
  a million arrivals, and four runs at once.
