#!/bin/sh
# On real threads, --best only adds its line, and that's a covered sample with the lowest misfit.
set -eu

check() {
  "$PROGRAM" sample "$@" -j 1 | grep -v evaluation > plain
  best=$("$PROGRAM" sample "$@" -j 1 -q --best | grep '^# best: ')
  sed "/^# accepted: /i $best" plain > expected
  "$PROGRAM" sample "$@" -j 4 --best | grep -v evaluation | cmp - expected

  # These are the samples that the summary covers, each written as a best line, after its misfit.
  awk '
    NR == 1 { has_chains = $2 == "chain" }
    NR == FNR { if (/set aside$/) is_aside[$3 + 0] = 1; next }
    /^#/ || (has_chains && $1 in is_aside) { next }
    {
      misfit = $(3 + has_chains)
      printf "%s # best: %s", misfit, has_chains ? "chain " $1 ", " : ""
      printf "step %s, misfit %s, layers", $(1 + has_chains), misfit
      for (i = 4 + has_chains; i <= NF; i++) printf " %s", $i
      print " km"
    }' plain plain > covered
  lowest=$(cut -d ' ' -f 1 covered | LC_ALL=C sort -n | sed -n 1p)
  test "$(grep -F -m 1 "${best#*, misfit}" covered)" = "$lowest $best" ||
    { echo "$* gives $best, and the lowest is $lowest"; exit 1; }
}

python3 "$(dirname "$0")/../bench/surveys.py"
check mars -n 300000
for survey in earth tiny vague overconfident uniform; do check $survey -n 5000; done
check deep -n 500 --burn-in 500

# Thousands of these samples are near the best. This one won when every ray was traced for them all.
check crust -n 100000
for threads in 1 4; do
  "$PROGRAM" sample crust -q --best -n 3000000 -j $threads > out
  grep -qx '# best: step 1592979, misfit 9915.0122, layers 34.988728 km' out
done

"$PROGRAM" example --arrivals 1000000 > large
check large -n 20 --burn-in 0

# Many of these chains are set aside, and one of those goes on to fit better than the pool's best.
"$PROGRAM" example --arrivals 200 > survey
check survey --chains 256 --burn-in 100 -n 400
test "$(grep -v '^#' plain | cut -d ' ' -f 4 | LC_ALL=C sort -n | sed -n 1p)" != "$lowest"
