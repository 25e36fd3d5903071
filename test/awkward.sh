#!/bin/sh
# Surveys that would take minutes if the work grew with the square of their size. Each takes a
# few seconds at most.
set -eu

expect_report() {
  timeout 30 "$PROGRAM" model survey > report || { echo "$1: exit code $?"; exit 1; }
  cmp report -
}

# One round measures a part again and again, at two places. Only the last counts.
printf 'part a t 0 0 0 10 10 10 0\npart b t 105 0 0 120 15 15 0\njoin a b\n' > model
awk 'BEGIN {
  for (n = 1; n < 1000000; n++) print "move a", n % 2 * 100, 0, 0, n % 2 * 100 + 10, 10, 10
}' > survey
expect_report 'one part, measured many times' <<END
Model: 2 parts, 0 clashes

Round 1: 1 part moved, 0 clashes now
END

# A million cubes of 10 mm stand 1 m apart. One round gathers them 60 mm apart, and the next sinks
# the last in the one before it. The third spreads them out again.
awk 'function corners(p, step,   x, y, z) {
  x = p % 100 * step; y = int(p / 100) % 100 * step; z = int(p / 10000) * step
  return x " " y " " z " " x + 10 " " y + 10 " " z + 10
}
BEGIN {
  for (p = 0; p < 1000000; p++) print "part p" p, "t", corners(p, 1000), 0 > "model"
  for (p = 0; p < 1000000; p++) print "move p" p, corners(p, 60)
  print "\nmove p999999", corners(999998, 60) "\n"
  for (p = 0; p < 1000000; p++) print "move p" p, corners(p, 1000)
}' > survey
expect_report 'parts that gather' <<END
Model: 1,000,000 parts, 0 clashes

Round 1: 999,999 parts moved, 0 clashes now

Round 2: 1 part moved, 1 clash now
new      overlap    p999998 (t) and p999999 (t): 10 mm deep

Round 3: 999,999 parts moved, 0 clashes now
cleared  overlap    p999998 (t) and p999999 (t): 10 mm deep
END

# After 255 quiet rounds, a slab rises and falls 1 mm in each of 256, just above 10,000 studs. That
# batch takes many stages, and only one stud is tall enough to clash.
awk 'BEGIN {
  print "part slab t 0 0 101 20000 20000 351 0" > "model"
  for (p = 0; p < 10000; p++) {
    x = p % 100 * 200; y = int(p / 100) * 200
    print "part p" p, "t", x, y, 0, x + 20, y + 20, p ? 100 : 101, 0 > "model"
  }
  print "Model: 10,001 parts, 0 clashes" > "expected"
  clash = "overlap    slab (t) and p0 (t): 1 mm deep"
  for (round = 1; round <= 511; round++) {
    is_down = round > 255 && round % 2 == 0
    print "move slab 0 0", 101 - is_down, "20000 20000", 351 - is_down "\n"
    if (round <= 255) outcome = "0 parts moved, 0 clashes now"
    else if (is_down) outcome = "1 part moved, 1 clash now\nnew      " clash
    else outcome = "1 part moved, 0 clashes now\ncleared  " clash
    print "\nRound " round ": " outcome > "expected"
  }
}' > survey
expect_report 'a batch of many stages' < expected

# A mat of bars in two touching layers is measured a bar at a time for 255 rounds, and then all of
# it in each of 256. Takes the number of bars each way, and how far it slides and is off by in each.
try_mat() {
  awk -v count="$1" -v slide="$2" -v error="$3" 'function corners(p, x, y,   at) {
    at = p % count * 150
    if (p < count) return x " " y + at " 0 " x + count * 150 " " y + at + 12 " 12"
    return x + at " " y " 12 " x + at + 12 " " y + count * 150 " 24"
  }
  function off() { return int(rand() * (2 * error + 1)) - error }
  function measure(p, place) {
    print "move bar" p, place
    moved += place != last[p]; last[p] = place
  }
  function end_round() {
    print ""
    print "\nRound " ++round ":", moved, (moved == 1 ? "part" : "parts"), "moved, 0 clashes now" > "expected"
    moved = 0
  }
  BEGIN {
    srand(1); bars = 2 * count
    for (p = 0; p < bars; p++) print "part bar" p, "steel", last[p] = corners(p, 0, 0), 0 > "model"
    print "Model: " bars " parts, 0 clashes" > "expected"
    for (n = 0; n < 255; n++) { measure(n % bars, corners(n % bars, 1 + int(n / bars), 0)); end_round() }
    for (n = 1; n <= 256; n++) {
      for (p = 0; p < bars; p++) measure(p, corners(p, n * slide + off(), off()))
      end_round()
    }
  }' > survey
  expect_report "a mat of $*" < expected
}

try_mat 40 20 0
try_mat 40 0 20
try_mat 90 20 0
