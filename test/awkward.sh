#!/bin/sh
# Surveys that would take minutes if the work grew with the square of their size. Each takes about
# a second.
set -eu

expect_report() {
  timeout 30 "$PROGRAM" model survey > report || { echo "$1: exit code $?"; exit 1; }
  cmp report -
}

# One round measures a part again and again, at two places. Only the last counts.
printf 'part a t 0 0 0 10 10 10 0\npart b t 105 0 0 120 15 15 0\njoin a b\n' > model
awk 'BEGIN { for (n = 1; n < 1000000; n++) print "move a", n % 2 * 100, 0, 0, n % 2 * 100 + 10, 10, 10 }' > survey
expect_report 'one part, measured many times' <<END
Model: 2 parts, 0 clashes

Round 1: 1 part moved, 0 clashes now
END
