#!/bin/sh
# Moves every part in every round, so that batches of rounds are as large as they may be and the
# 16-bit counts of moves wrap around. Each part is raised 1 mm into its neighbor, and lowered again.
set -eu

# Takes the number of parts, and how many of them are measured in each round, over and over.
try() {
  awk -v count="$1" -v sizes="$2" 'function corners(p, up) {
    return p % 128 * 1000 " " int(p / 128) * 1000 " " up " " \
      p % 128 * 1000 + 100 " " int(p / 128) * 1000 + 100 " " up + 100
  }
  BEGIN {
    for (p = 0; p < count; p++) print "part p" p, "t", corners(p, 0), 0 > "model"
    print "part lid t", corners(0, 100), 0 > "model"
    print "Model: " count + 1 " parts 0 clashes" > "expected"
    kinds = split(sizes, size)
    for (round = 1; round <= 40; round++) {
      moved = size[round % kinds + 1]; up = round % 2
      for (p = 0; p < moved; p++) print "move p" p, corners(p, raised[p] = !raised[p]) > "survey"
      print "" > "survey"
      left = up ? "1 clash" : "0 clashes"
      print "\nRound " round ": " moved " parts moved " left " now" > "expected"
      print (up ? "new      " : "cleared  ") "overlap    p0 (t) and lid (t): 1 mm deep" > "expected"
    }
  }'
  "$PROGRAM" model survey > report
  tr -d , < report | cmp - expected
}

try 10000 10000

# A zone has 16,384 parts, and can count 65,535 moves. Four of these rounds have that many, and four
# of the next have one more, so the counts wrap around at different places.
try 16384 '16384 16384 16383'
try 16384 16384

# A batch of these has every part twice and 512 more repeats, which is the most that it may.
try 16384 '16384 512'
