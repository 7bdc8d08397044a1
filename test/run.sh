#!/bin/sh
# Runs the built program, $PROGRAM, in an empty folder.
set -eu

# The chain finds the made-up planet's layers: each is pinned down to within 3%, and the true
# thickness is within four standard deviations.
"$PROGRAM" example > survey
"$PROGRAM" sample survey > out
test "$(grep -vc '^#' out)" = 10000
grep '^# layer' out | awk '
  BEGIN { split("50 600 850", truth) }
  ($4 - truth[NR]) ^ 2 > (4 * $6) ^ 2 || $6 > 0.03 * truth[NR] { print "wrong: " $0; wrong = 1 }
  END { exit wrong || NR != 3 }'

# Real threads give one thread's chain, even when there are far more of them than cores.
same_chain() {
  counts=$1
  shift
  "$PROGRAM" sample "$@" -j 1 > one
  grep -v evaluation one > expected
  for threads in $counts; do
    "$PROGRAM" sample "$@" -j $threads > many
    grep -v evaluation many | cmp - expected
  done
}

"$PROGRAM" example --arrivals 3 > tiny
same_chain "2 4 7 32" tiny --seed 5 -n 3000
same_chain "2 4 7 32" survey --seed 6 -n 300 --burn-in 300
same_chain 256 survey --seed 7 -n 20 --burn-in 20

# Output that can't be written is reported, whether that's the heading or the summary.
for options in "-j 1" "-j 4" "-j 1 -q" "-j 4 -q"; do
  status=0
  "$PROGRAM" sample tiny $options >&- 2> errors || status=$?
  test $status = 3
  grep -q 'output was lost' errors
done

# With slow evaluations, some are canceled partway. Two layers of one speed rule out sketches.
"$PROGRAM" example --arrivals 1000000 > sketchable
sed 's/^layer 9 /layer 7.8 /' sketchable > large
"$PROGRAM" sample large -q -n 30 --burn-in 0 -j 4 > out
grep -Eq ' [1-9][0-9]* canceled' out

# Without -j there's a thread for each core, so some guesses are wasted.
STET_CORES=4 "$PROGRAM" sample large -q -n 30 --burn-in 0 > out
grep -q 'useful steps per evaluation: 0' out

# At that size, sketches still give what tracing every ray gave.
"$PROGRAM" sample sketchable -n 300 --burn-in 0 -j 4 > out
test "$(grep -v -e evaluation -e warning out | cksum)" = "2600497856 15155"
grep -q "^# warning: .* is 13187765.1539, over the limit of 503535.5339\. " out
