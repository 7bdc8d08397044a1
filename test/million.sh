#!/bin/sh
# A million steps on the example give just this summary, on one thread or four.
set -eu

cat > expected <<END
# layer 1: 49.954 +/- 0.330 km
# layer 2: 602.463 +/- 1.448 km
# layer 3: 843.540 +/- 2.300 km
# accepted: 346388 of 1000000 (34.6%)
# evaluations: 1002000 (1002000 used, 0 discarded, 0 canceled)
# useful steps per evaluation: 1.000
END

"$PROGRAM" example --arrivals 200 > survey
"$PROGRAM" sample survey -q -n 1000000 -j 1 > one
cmp one expected
"$PROGRAM" sample survey -q -n 1000000 -j 4 > four
test "$(grep -v evaluation four)" = "$(grep -v evaluation expected)"
