#!/bin/sh
# Feeds a year of 500 machines to two builds, and checks that the new one gives the same counts and
# gaps in at most twice the time. OLD is a build from before there were stocktakes.
#
#     slow/year.sh OLD NEW
set -eu
work=$(mktemp -d)
trap 'rm -r "$work"' EXIT

awk 'BEGIN {
  srand(1)
  for (n = 1; n <= 17000; n++) for (m = 0; m < 500; m++) {
    if (rand() >= 0.002) print "machine" m, 1, n, "S" int(rand() * 40), (rand() < 0.75 ? -1 : 3)
  }
}' > "$work/year"

# Prints the milliseconds that a build takes to feed the year to a store.
feed() {
  start=$(date +%s%N)
  "$1" feed "$work/$2" "$work/year" > /dev/null
  echo $((($(date +%s%N) - start) / 1000000))
}

old_time=$(feed "$1" old)
new_time=$(feed "$2" new)
echo "the old build took $old_time ms, and the new one $new_time ms"

# The new build has to read both stores.
for view in counts gaps; do
  "$1" "$view" "$work/old" > "$work/expected"
  for store in old new; do "$2" "$view" "$work/$store" | cmp - "$work/expected"; done
done

[ "$new_time" -le $((2 * old_time)) ]
