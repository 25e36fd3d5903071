#!/bin/sh
# Moves parts about for 600 rounds, and checks that the changes add up to what a fresh check of the
# last positions finds. The model is in no order and spans several zones, so neighbors are moved on
# different cores. The last 300 rounds also correct clearances.
# The model is also read from a pipe, which has to give the same report as a file.
set -eu

awk 'function corners(p) {
  return x[p] " " y[p] " " z[p] " " x[p] + width[p] " " y[p] + depth[p] " " z[p] + height[p]
}
function below(n) { return int(rand() * n) }
function write_model(file,   p) {
  for (p = 0; p < count; p++) {
    print "part building-1-part-" p, "trade-" p % 20, corners(p), clearance[p] > file
    if (p % 3 == 0) print "join building-1-part-" p, "building-1-part-" (p + 20000) % count > file
  }
}
BEGIN {
  srand(1); count = 40000
  for (p = 0; p < count; p++) {
    if (p < 20000) { x[p] = below(60000); y[p] = below(60000); z[p] = below(9000) }
    else { x[p] = x[p - 20000] + below(120); y[p] = y[p - 20000]; z[p] = z[p - 20000] + below(120) }
    width[p] = p % 500 ? 10 + below(p % 5 ? 20 : 6000) : 40000
    depth[p] = p % 10000 ? 10 + below(50) : 40000
    height[p] = 10 + below(100); clearance[p] = p % 4 * 20
  }
  write_model("model")
  for (round = 0; round < 600; round++) {
    for (n = 0; n < 400; n++) {
      p = below(count); most = below(10) ? 6 : 200
      x[p] += below(2 * most + 1) - most; z[p] += below(2 * most + 1) - most
      print "move building-1-part-" p, corners(p) > "survey"
      if (round < 300) continue
      if (below(4)) p = below(count)
      clearance[p] = below(5) ? (below(4) > 0) * clearance[p] + below(10) : below(200)
      print "clearance building-1-part-" p, clearance[p] > "survey"
    }
    print "" > "survey"
  }
  write_model("moved")
}'

# Each of these runs has clashes, and so exits with 1.
run() { "$PROGRAM" "$@" && exit 1 || [ $? = 1 ]; }
run model survey > report
run moved > fresh
cat survey | run model - | cmp - report
cat model | run /dev/stdin survey | cmp - report

expect_sum() {
  awk 'function pair() { match($0, /building.*\): /); return substr($0, RSTART, RLENGTH) }
  /^(overlap|too close)/ { listed[pair()] = $0; next }
  /^(new|changed|reopened|accepted|cleared)/ {
    key = pair(); clash = substr($0, 10); sub(/, (was|needed) .*/, "", clash)
    sub(/deep, needs .*/, "deep", clash)
    if (($1 ~ /new|reopened/) == (key in listed) || $1 == "cleared" && listed[key] != clash) {
      print "this does not follow:", $0
    }
    if ($1 ~ /accepted|cleared/) delete listed[key]; else listed[key] = clash
  }
  END { for (key in listed) print listed[key] }' report | sort > summed
  tail -n +2 fresh | sort | cmp - summed

  [ "$(grep -c '^cleared' report)" -gt 1000 ]
  [ "$(grep -c ', needed ' report)" -gt 1000 ]
  last=$(grep '^Round 600:' report | sed 's/.* moved, //; s/ now//')
  [ "$(head -n 1 fresh)" = "Model: 40,000 parts, $last" ]
}
expect_sum

# The same goes for the open clashes. Those that a round reports are signed off as they then are,
# 20 rounds early, and some are revoked 20 rounds late. So decisions meet moves in every order.
awk '/^Round/ { round = $2 + 0 }
/^(new|changed)/ && NR % 2 {
  match($0, /building.*/); split(substr($0, RSTART), word, /[ ,]+/)
  early = round - 20 * (NR % 3 > 0); early = early < 1 ? 1 : early
  due[early] = due[early] "accept " word[1] " " word[4] " " word[6] " " word[8] "\n"
  if (NR % 5 == 0) due[round + 20] = due[round + 20] "revoke " word[4] " " word[1] "\n"
}
END { while ((getline line < "survey") > 0) print (line == "" ? due[++ended] : line) }' report > deciding
printf 'tolerance 5\ntolerance trade-0 trade-0 0\ntolerance trade-19 trade-19 30\n' > accepts

# The fresh check is given the sign-offs that still hold. Each is for the room that its pair needed
# after its round.
awk 'function room(pair,   part) {
  split(pair, part)
  return clearance[part[1]] > clearance[part[2]] ? clearance[part[1]] : clearance[part[2]]
}
$1 == "part" { clearance[$2] = $10 }
$1 == "clearance" { clearance[$2] = $3 }
$1 == "accept" { signed[$2 " " $3] = $0; given[$2 " " $3] }
$1 == "revoke" { delete signed[$3 " " $2] }
$0 == "" { for (pair in given) given_for[pair] = room(pair); split("", given) }
END { for (pair in signed) if (room(pair) <= given_for[pair]) print signed[pair] }' model deciding |
  cat accepts - > decided

run --accept accepts model deciding > report
run --accept decided moved > fresh
expect_sum
[ "$(grep -c '^reopened' report)" -gt 1000 ]
[ "$(grep -c '^accepted' report)" -gt 1000 ]
