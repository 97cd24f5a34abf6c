#!/bin/sh
# Has the built program, $PROGRAM, plan large weeks with a turnaround, and checks every line.
set -eu
here=$(dirname "$0")

# Makes up a week with roads a fifth as long as usual, so that a shift has time for several tours.
make_week() {
  python3 "$here/make_week.py" 1 "$@" | python3 -c '
import json, sys

week = json.load(sys.stdin)
for road in week["roads"]:
    road["km"] = round(road["km"] / 5, 1)
json.dump(week, sys.stdout)' > week.json
}

# Some yards are full in each of these.
check() {
  timeout 60 "$PROGRAM" week.json > plan
  python3 "$here/check_plan.py" week.json plan
  grep -Eq '^From .* ([0-9,]+) of \1 shifts$' plan
}

make_week 200 30 5 13 45
check
grep -q '^  Truck .* tour .* tour .* tour ' plan

# The longest turnaround that's allowed leaves each truck one tour a day.
make_week 200 30 5 30 10080
check
