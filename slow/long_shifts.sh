#!/bin/sh
# Has the built program, $PROGRAM, plan a week with about 1,000 short hauls to a shift. It takes a
# minute, so run it by hand:
#
#     PROGRAM=tmp/main slow/long_shifts.sh
set -eu
scripts=$(dirname "$0")/../test
folder=$(mktemp -d)
trap 'rm -r "$folder"' EXIT

python3 "$scripts/make_week.py" 1 200 100 1 2 | python3 -c '
import json, sys

week = json.load(sys.stdin)
week.update(shift_minutes=10080, loading_minutes=1, unloading_minutes=0)
for road in week["roads"]:
    road["km"] = round(road["km"] / 30, 1)
for yard in week["yards"][:3]:
    yard["trucks"] = 1
json.dump(week, sys.stdout)' > "$folder/week.json"

timeout 300 "$PROGRAM" "$folder/week.json" > "$folder/plan"
python3 "$scripts/check_plan.py" "$folder/week.json" "$folder/plan" --barely-fits

# No plan drives less than 33,793.8 km, and this allows 10% more.
grep '^New plan' "$folder/plan" | tr -d , | awk '{ print; exit $(NF - 1) > 37173 }'
