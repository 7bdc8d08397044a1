#!/bin/sh
# Runs several chains on real threads, up to as many as are allowed.
set -eu

"$PROGRAM" example --arrivals 200 | sed 's/5.5 70$/5.5 500/; s/7.8 550$/7.8 1500/' > poor

# Each of 256 chains is the one that its seed gives alone, and only the last two lines vary.
options="poor --burn-in 200 -n 41"
for chain in $(seq 256); do
  "$PROGRAM" sample $options --seed $((chain + 6)) -j 1 | sed -n "/^#/!s/^/$chain /p"
done > alone
"$PROGRAM" sample $options --seed 7 --chains 256 -j 1 -q | grep -v evaluation > summary
grep -q ', kept$' summary
grep -q ', set aside$' summary
echo "# chain step accepted misfit layer1_km layer2_km layer3_km" | cat - alone summary > expected
for threads in 1 4; do
  "$PROGRAM" sample $options --seed 7 --chains 256 -j $threads > out
  grep -v evaluation out | cmp - expected
  grep -q "(61696 used, " out
done

# This summary was worked out apart, from the samples of four single runs.
cat > expected <<END
# chain 1: seed 1, first misfit 79.7406, kept
# chain 2: seed 2, first misfit 79.4968, kept
# chain 3: seed 3, first misfit 80.1755, kept
# chain 4: seed 4, first misfit 80.6568, kept
# layer 1: 49.950 +/- 0.332 km, 95% from 49.304 to 50.608, R-hat 1.001
# layer 2: 602.477 +/- 1.451 km, 95% from 599.563 to 605.253, R-hat 1.001
# layer 3: 843.539 +/- 2.317 km, 95% from 839.018 to 848.120, R-hat 1.001
# accepted: 33823 of 100000 (33.8%)
END

"$PROGRAM" example --arrivals 200 > survey
"$PROGRAM" sample survey -q -n 25000 --chains 4 -j 4 | grep -v evaluation | cmp - expected

# Lost output ends the whole run, however long it was to be.
for options in "-j 1" "-j 4" "-j 1 -q" "-j 4 -q"; do
  status=0
  "$PROGRAM" sample survey --chains 3 -n 100 $options >&- 2> errors || status=$?
  test $status = 3
  grep -q 'output was lost' errors
done

for threads in 1 4; do
  {
    status=0
    "$PROGRAM" sample survey --chains 256 --burn-in 0 -n 281474976710656 -j $threads || status=$?
    echo $status > status
  } | head -n 3 > out
  test "$(cat status)" = 141
done
