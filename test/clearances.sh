#!/bin/sh
# Corrects clearances on a site of a million parts. Checking it all again in each round would take
# many minutes.
set -eu
. "$(dirname "$0")/helpers.sh"

# Half a million pairs of cubes, each 50 mm apart.
awk 'function corners(p, from,   x, y) {
  x = p % 1000 * 1000 + from; y = int(p / 1000) * 1000
  return x " " y " 0 " x + 100 " " y + 100 " 100"
}
function clash(p, needs) { return "too close  a" p " (t) and b" p " (t): 50 mm apart needs " needs " mm" }
function end_round(count) {
  print ""
  print "\nRound " ++round ": 0 parts moved", count, count == 1 ? "clash now" : "clashes now" > "expected"
}
BEGIN {
  for (p = 0; p < 500000; p++) {
    print "part a" p, "t", corners(p, 0), 0 "\npart b" p, "t", corners(p, 150), 0 > "model"
  }
  print "Model: 1000000 parts 0 clashes" > "expected"

  # Each of 10,000 rounds starts a clash, and changes the one before it.
  for (p = 0; p < 10000; p++) {
    print "clearance a" p, 60
    if (p > 0) print "clearance b" p - 1, 70
    end_round(p + 1)
    if (p > 0) print "changed ", clash(p - 1, 70), "needed 60 mm" > "expected"
    print "new     ", clash(p, 60) > "expected"
  }

  # One round corrects every part twice, in different pieces of the file. Only the later lines count.
  for (needs = 1000000; needs >= 50; needs -= 999950) {
    for (p = 0; p < 500000; p++) print "clearance a" p, needs "\nclearance b" p, needs
  }
  end_round(0)
  for (p = 0; p < 10000; p++) print "cleared ", clash(p, p < 9999 ? 70 : 60) > "expected"

  # Twelve rounds each correct a whole zone, which is more than one batch can count.
  for (n = 1; n <= 12; n++) {
    for (p = 0; p < 8192; p++) print "clearance a" p, (p ? n : 50 + n) "\nclearance b" p, n
    end_round(1)
    print (n > 1 ? "changed  " clash(0, 50 + n) " needed " 49 + n " mm" : "new      " clash(0, 51)) > "expected"
  }
}' > survey
expect_exit 1 model survey > report
tr -d , < report | cmp - expected

# A bad line is named by its number, however many pieces of the file come before it.
number=$(($(wc -l < survey) + 1))
printf 'clearance c0 5\n\nclearance a0 0\n' >> survey
expect_exit 2 model survey > report
grep -q "^clash-finder: survey:$number: the model has no part called c0" err
tr -d , < report | cmp - expected
