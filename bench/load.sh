#!/bin/sh
# Runs tmp/main on each kind of work that matters, to write src/main.counts. From the project's top:
#
#     taskset -c 0 stet build --profile -- sh bench/load.sh
#
# Counting on several cores is far slower than on one.
set -eu
top=$PWD
export PROGRAM="$top/tmp/main"
folder=$(mktemp -d)
trap 'rm -r "$folder"' EXIT
cd "$folder"

# A run that leaves a clash exits with 1.
run() { "$PROGRAM" "$@" > report || [ $? = 1 ]; }

python3 "$top/bench/site.py" .
python3 "$top/bench/site.py" . shuffled
python3 "$top/bench/clearances.py" .
run beside.model
python3 "$top/bench/accepts.py" . < report
head -n 20000 accepting.survey > short.survey

run beside.model site.survey
run shuffled.model site.survey
run beside.model correcting.survey
run --accept site.accept beside.model accepting.survey
run --accept site.accept --full beside.model short.survey
run --accept site.accept --full --all beside.model short.survey

# A million 40 m beams, a million specks that are scattered over the whole range, and a crowd at one
# point.
awk 'function anywhere() { return int(rand() * 2e10) - 1e10 }
BEGIN {
  for (p = 0; p < 1000000; p++) {
    x = p % 100 * 41000; y = int(p / 100) % 500 * 3000; z = int(p / 50000) * 4000
    print "part beam" p, "steel", x, y, z, x + 40000, y + 300, z + 600, 0 > "beams.model"
    at = sprintf("%.0f %.0f %.0f", anywhere(), anywhere(), anywhere())
    print "part speck" p, "dust", at, at, 1 > "specks.model"
  }
  for (p = 0; p < 10000; p++) print "part point" p, "dust 5 5 5 5 5 5 0" > "crowd.model"
}'
for model in beams specks crowd; do run "$model.model"; done

# These have parts that gather, mats of bars, batches of many stages and long lists of changes.
for script in awkward large moves; do sh "$top/test/$script.sh"; done
