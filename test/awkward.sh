#!/bin/sh
# Surveys that would take minutes if the work grew with the square of their size. Each takes a
# few seconds at most.
set -eu

expect_report() {
  timeout 30 "$PROGRAM" model survey > report || { echo "$1: exit code $?"; exit 1; }
  cmp report -
}

# One round measures a part again and again, at two places. Only the last counts.
printf 'part a t 0 0 0 10 10 10 0\npart b t 105 0 0 120 15 15 0\njoin a b\n' > model
awk 'BEGIN {
  for (n = 1; n < 1000000; n++) print "move a", n % 2 * 100, 0, 0, n % 2 * 100 + 10, 10, 10
}' > survey
expect_report 'one part, measured many times' <<END
Model: 2 parts, 0 clashes

Round 1: 1 part moved, 0 clashes now
END

# A million cubes of 10 mm stand 1 m apart. One round gathers them 60 mm apart, and the next sinks
# the last in the one before it. The third spreads them out again.
awk 'function corners(p, step,   x, y, z) {
  x = p % 100 * step; y = int(p / 100) % 100 * step; z = int(p / 10000) * step
  return x " " y " " z " " x + 10 " " y + 10 " " z + 10
}
BEGIN {
  for (p = 0; p < 1000000; p++) print "part p" p, "t", corners(p, 1000), 0 > "model"
  for (p = 0; p < 1000000; p++) print "move p" p, corners(p, 60)
  print "\nmove p999999", corners(999998, 60) "\n"
  for (p = 0; p < 1000000; p++) print "move p" p, corners(p, 1000)
}' > survey
expect_report 'parts that gather' <<END
Model: 1,000,000 parts, 0 clashes

Round 1: 999,999 parts moved, 0 clashes now

Round 2: 1 part moved, 1 clash now
new      overlap    p999998 (t) and p999999 (t): 10 mm deep

Round 3: 999,999 parts moved, 0 clashes now
cleared  overlap    p999998 (t) and p999999 (t): 10 mm deep
END
