#!/bin/sh
# Accepts clashes on a site of two million parts, with 100,000 sign-offs and a few more in each of
# 10,000 rounds. Judging every clash again in each round would take minutes.
set -eu
. "$(dirname "$0")/helpers.sh"

# A million pairs of cubes, in 40 trades. The first 200,000 pairs are 20 mm deep, and the next 50,000
# are 5 mm deep, which is within tolerance unless the trades are t0 and t1. The others don't touch.
awk 'function corners(p, from,   x, y) {
  x = p % 1000 * 1000 + from; y = int(p / 1000) * 1000
  return x " " y " 0 " x + 100 " " y + 100 " 100"
}
function clash(p, depth) {
  return "overlap    a" p " (t" p % 20 * 2 ") and b" p " (t" p % 20 * 2 + 1 "): " depth " mm deep"
}
BEGIN {
  print "tolerance t1 t0 4\ntolerance 5" > "accepts"
  for (p = 0; p < 1000000; p++) {
    print "part a" p, "t" p % 20 * 2, corners(p, 0), 0 > "model"
    print "part b" p, "t" p % 20 * 2 + 1, corners(p, p < 200000 ? 80 : p < 250000 ? 95 : 200), 0 > "model"
    if (p < 100000) print "accept b" p, "a" p, 20, "deep" > "accepts"
  }
  print "Model: 2000000 parts 250000 clashes 102500 open" > "expected"
  for (p = 100000; p < 200000; p++) print clash(p, 20) > "expected"
  for (p = 200000; p < 250000; p += 20) print clash(p, 5) > "expected"

  # Each round sinks one signed-off pair too far, revokes another, and signs off a third.
  for (round = 1; round <= 10000; round++) {
    sunk = round; revoked = 50000 + round; signed = 100000 + round
    print "accept a" signed, "b" signed, "16 deep\nmove b" sunk, corners(sunk, 74)
    print "revoke a" revoked, "b" revoked "\n"
    print "\nRound " round ": 1 part moved 250000 clashes now", 102500 + round, "open" > "expected"
    print "reopened", clash(sunk, 26), "was 20 mm deep" > "expected"
    print "reopened", clash(revoked, 20) "\naccepted", clash(signed, 20) > "expected"
  }
}' > survey

expect_exit 1 --accept accepts model survey > report
tr -d , < report | cmp - expected

# A bad line is named by its number, however many pieces of the file come before it.
for line in 'tolerance t0 t40 1' 'revoke a0 c0'; do
  echo "$line" | cat accepts - accepts > bad
  expect_exit 2 --accept bad model > report
  grep -q '^clash-finder: bad:100003: the model has no' err
  [ ! -s report ]
done

# One round decides about a pair a million times. Only the last counts.
head -n 2 model > pair
echo 'tolerance 0' > accepts
awk 'BEGIN { for (n = 0; n < 500000; n++) print "revoke a0 b0\naccept a0 b0 20 deep" }' > survey
expect_exit 0 --accept accepts pair survey > report
cmp report - <<END
Model: 2 parts, 1 clash, 1 open
overlap    a0 (t0) and b0 (t1): 20 mm deep

Round 1: 0 parts moved, 1 clash now, 0 open
accepted overlap    a0 (t0) and b0 (t1): 20 mm deep
END
