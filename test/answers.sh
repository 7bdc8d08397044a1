#!/bin/sh
# The output is, byte for byte, what the program printed when it traced every ray of every step,
# apart from the warning, and ties in the rate on uniform and weak. Only a survey that's listed with
# a misfit has a warning.
set -eu

python3 "$(dirname "$0")/../bench/surveys.py"
while read -r survey samples sum size misfit; do
  for threads in 1 4; do
    "$PROGRAM" sample $survey -n $samples -j $threads > out < /dev/null
    found="$(grep -v -e evaluation -e warning out | cksum) $(awk '/warning/ { print $8 }' out)"
    test "$found" = "$sum $size ${misfit:+$misfit,}" ||
      { echo "$survey on $threads threads gives $found"; exit 1; }
  done
done <<END
earth 3000 1176319540 309389
mars 30000 914665969 1433995
tiny 30000 2987818628 1424766
vague 10000 990549228 478337
overconfident 10000 3200345422 552183 9629117034.3841
uniform 10000 4098308114 477175
deep 1000 2272652841 437231
weak 2000 801648049 96835
crust 30000 2234487911 832099
crusts 30000 1951211446 1132141
END
