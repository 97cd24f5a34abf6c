#!/bin/sh
# Has the built program, $PROGRAM, refuse weeks of 200 orders in one district, each within the 30 s
# that README.md gives. It's too slow for the gate, so run it by hand on an idle machine:
#
#     PROGRAM=tmp/main slow/refusal_times.sh
set -eu
here=$(dirname "$0")
week=$(mktemp)
trap 'rm -f "$week"' EXIT

# The roads are a tenth as long as usual, and only two of the yards have trucks.
for seed in 1 2 3 4 5 6 7 8 9 10 11 12; do
  python3 "$here/../test/make_week.py" $seed 200 30 1 0 15 | python3 -c '
import json, sys

week = json.load(sys.stdin)
for road in week["roads"]:
    road["km"] = round(road["km"] / 10, 1)
for yard in week["yards"][:2]:
    yard["trucks"] = 100
json.dump(week, sys.stdout)' > "$week"

  start=$(date +%s)
  answer=$(timeout 30 "$PROGRAM" "$week" 2>&1 || true)
  echo "Seed $seed took $(($(date +%s) - start)) s"
  echo "$answer" | grep -q '^loaded-both-ways: too few trucks: .* would be enough$'
done
