#!/bin/sh
# Runs millions of reports through the built program, $PROGRAM, in the orders that cost it the most.
set -eu

same() { [ "$1" = "$2" ] || { echo "expected '$2', but got '$1'"; exit 1; }; }

is_small() {
  size=$(cat "$1"/* | wc -c)
  [ "$size" -lt 6000000 ] || { echo "the store $1 takes $size bytes"; exit 1; }
}

# A million gaps in one generation, made from the top down, and then filled in a scattered order.
awk 'BEGIN { for (n = 2000000; n > 0; n -= 2) print "m 1", n, "A 3" }' > evens
awk 'BEGIN { for (i = 0; i < 1000000; i++) print "m 1", i * 7919 % 1000000 * 2 + 1, "A -1" }' > odds
same "$("$PROGRAM" feed one evens | grep -c applied)" 1000000
same "$("$PROGRAM" gaps one | tr ',' '\n' | grep -c .)" 1000000
same "$(cat odds evens | "$PROGRAM" feed one | grep -c applied)" 1000000
same "$("$PROGRAM" counts one)" 'm A 2000000'
same "$("$PROGRAM" gaps one)" 'm 1 watermark 2000000 missing none'

# 20,000 machines, each with two generations and 50 slots.
awk 'BEGIN {
  for (n = 50; n > 0; n--) for (g = 1; g <= 2; g++) for (m = 0; m < 20000; m++) print m, g, n, n, g
}' > fleet-reports
same "$("$PROGRAM" feed fleet fleet-reports | grep -c applied)" 2000000
same "$("$PROGRAM" counts fleet | grep -c ' 3$')" 1000000
same "$("$PROGRAM" gaps fleet | grep -c 'watermark 50 missing none$')" 40000

# With no gaps to remember, the files stay small however many reports have come.
awk 'BEGIN { for (n = 1; n <= 2000000; n++) print "m 1", n, "A 1" }' | "$PROGRAM" feed steady > answers
same "$("$PROGRAM" counts steady)" 'm A 2000000'
is_small steady

# That's so even if the reports come out of order, and some are stocktakes.
awk 'BEGIN {
  for (n = 2; n <= 2000000; n += 2) {
    print "m 1", n, "S" n % 40, (n % 1000 == 0 ? "=7" : 1)
    print "m 1", n - 1, "S" (n - 1) % 40, 1
  }
}' | "$PROGRAM" feed swapped > answers
same "$("$PROGRAM" audit swapped | head -n 2)" 'm S0 7 counted 1 2000000 off -24 missing 0
m S1 50000 uncounted missing 0'
is_small swapped

# 200,000 slots are each counted between two gaps, and one slot then takes stock in every gap.
awk 'BEGIN {
  for (n = 1; n <= 200000; n++) { print "m 1", 3 * n - 1, "A 1"; print "m 1", 3 * n, "S" n, "=5" }
}' | "$PROGRAM" feed counted > answers
same "$("$PROGRAM" audit counted | head -n 2)" 'm A 200000 uncounted missing 200000
m S1 5 counted 1 3 off 5 missing 199999'
awk 'BEGIN { for (n = 1; n <= 200000; n++) print "m 1", 3 * n - 2, "A =9" }' | "$PROGRAM" feed counted > answers
same "$("$PROGRAM" audit counted | head -n 1)" 'm A 10 counted 1 599998 off -1 missing 0'

# One line empties all of those slots.
same "$(echo 'm 1 600001 emptied' | "$PROGRAM" feed counted)" 'm 1 600001 applied'
same "$("$PROGRAM" audit counted | grep -c ' 0 counted 1 600001 ')" 200001

# The files stay small after a million emptyings of 40 slots, each of which comes late.
awk 'BEGIN {
  for (n = 1; n <= 1000000; n++) { print "m 1", 2 * n, "S" n % 40, 3; print "m 1", 2 * n - 1, "emptied" }
}' | "$PROGRAM" feed moved > answers
same "$("$PROGRAM" audit moved | grep -v ' 0 counted 1 1999999 off 0 ')" 'm S0 3 counted 1 1999999 off 0 missing 0
m S39 0 counted 1 1999999 off -3 missing 0'
is_small moved

# A long feed names each bad line, and still exits with 1 many batches after the last of them.
awk 'BEGIN { for (n = 1; n <= 300000; n++) print "m 1", n, (n == 2 || n == 200000 ? "A" : "A 1") }' > mixed
code=0
"$PROGRAM" feed long mixed > answers || code=$?
same "$code" 1
same "$(grep rejected answers | cut -d ' ' -f 2 | paste -s -d ' ' -)" '2 200000'
same "$("$PROGRAM" gaps long)" 'm 1 watermark 300000 missing 2,200000'
