#!/bin/sh
# Checks a model of a million parts whose clashes are known, and then 20,000 rounds of measurements.
# Comparing every pair, or checking everything again in each round, would take hours.
set -eu
. "$(dirname "$0")/helpers.sh"

# 10,000 beams of 40 m, each with 99 bolts on top that need 5 mm. The first bolt is sunk in its beam
# and joined to it, the second is sunk but not joined, the third is 4 mm above, and the rest 5 mm.
awk 'BEGIN {
  for (b = 0; b < 10000; b++) {
    x = (b % 10 - 5) * 40000; y = int(b / 10) % 100 * 3000; z = int(b / 1000) * 4000
    print "part beam" b, "steel", x, y, z, x + 40000, y + 300, z + 600, 0
    print "join beam" b, "bolt" b "-0"
    for (n = 0; n < 99; n++) {
      at = x + 200 + n * 400; foot = z + 600 + (n < 2 ? -10 : n == 2 ? 4 : 5)
      print "part bolt" b "-" n, "fixings", at, y + 100, foot, at + 8, y + 108, foot + 30, 5
    }
    print "move beam" b, x, y, z + 1, x + 40000, y + 300, z + 601 "\n" > "raise"
    print "move beam" b, x, y, z - 20, x + 40000, y + 300, z + 580 "\n" > "lower"
  }
}' > model

expect_count() {
  count=$(grep -c -- "$2" out || true)
  [ "$count" = "$1" ] || { echo "expected $1 lines like '$2', but got $count"; exit 1; }
}

# Lowering the beams clears every clash, so this has to exit with 0.
"$PROGRAM" model raise lower > out

expect_count 1 '^Model: 1,000,000 parts, 20,000 clashes$'
expect_count 10000 '^overlap .*-1 (fixings): 10 mm deep$'
expect_count 10000 '^too close .*-2 (fixings): 4 mm apart, needs 5 mm$'
expect_count 960000 '^new  *too close .* 4 mm apart, needs 5 mm$'
expect_count 20000 '^changed '
expect_count 1 '^Round 10000: 1 part moved, 980,000 clashes now$'
expect_count 980000 '^cleared '
expect_count 1 '^Round 20000: 1 part moved, 0 clashes now$'

# A bad line is named by its number, however many waves of the file come before it.
expect_refusal() {
  message=$1
  shift
  expect_exit 2 "$@" > out
  [ "$(cat err)" = "clash-finder: $message" ] || { cat err; exit 1; }
}

awk '{ print } NR == 1000000 { print "join beam0 nut" }' model > bad
expect_refusal 'bad:1000001: the model has no part called nut' bad
awk '{ print } NR == 1000000 { print "part beam7 steel 0 0 0 1 1 1 0" }' model > bad
expect_refusal "bad:1000001: there's already a part called beam7" bad

# The rounds before it are all reported.
awk 'BEGIN {
  line = "move beam0 -200000 0 0 -160000 300 600"
  for (n = 1; n <= 400000; n++) print line (n % 1000 ? "" : "\n")
}' > bad
printf 'move beam0\n\n' | cat - raise >> bad
expect_refusal 'bad:400401: expected `move NAME X0 Y0 Z0 X1 Y1 Z1` or `clearance NAME MM`' model bad
expect_count 400 '^Round .*: 0 parts moved, 20,000 clashes now$'
expect_count 400 '^Round '
