#!/bin/sh
# Runs the built program, $PROGRAM, in an empty folder.
set -eu

# The chain finds the made-up planet's layers: each is pinned down to within 3%, and the true
# thickness is within four standard deviations.
"$PROGRAM" example > survey
"$PROGRAM" sample survey > out
test "$(grep -vc '^#' out)" = 10000
grep '^# layer' out | awk '
  BEGIN { split("50 600 850", truth) }
  ($4 - truth[NR]) ^ 2 > (4 * $6) ^ 2 || $6 > 0.03 * truth[NR] { print "wrong: " $0; wrong = 1 }
  END { exit wrong || NR != 3 }'
