#!/bin/sh
# Has the built program, $PROGRAM, refuse large weeks, and then tries the extra trucks that it named.
set -eu
here=$(dirname "$0")

refuse() {
  code=0
  timeout 60 "$PROGRAM" week.json > plan 2> err || code=$?
  test "$code" = 1
  test ! -s plan
  grep -q '^loaded-both-ways: too few trucks: .* would be enough$' err
}

# The week has too few trucks, and is planned once it has the extra ones that were named.
refuse_and_retry() {
  refuse
  python3 - <<'END'
import json, re

week = json.load(open("week.json"))
extra = {yard: int(count) for count, yard in re.findall(r"(\d+) more trucks? at (Yard \d)", open("err").read())}
for yard in week["yards"]:
    yard["trucks"] += extra.get(yard["name"], 0)
json.dump(week, open("week.json", "w"))
END
  timeout 60 "$PROGRAM" week.json > plan
  python3 "$here/check_plan.py" week.json plan --barely-fits
}

for size in '200 30 5 24' '200 1 1 7'; do
  python3 "$here/make_week.py" 1 $size > week.json
  refuse_and_retry
done

# This one is all in one district, and the extra trucks go to yards that have none.
python3 "$here/make_week.py" 3 200 30 1 0 15 | python3 -c '
import json, sys

week = json.load(sys.stdin)
for road in week["roads"]:
    road["km"] = round(road["km"] / 10, 1)
for yard in week["yards"][:2]:
    yard["trucks"] = 100
json.dump(week, sys.stdout)' > week.json
refuse_and_retry

# No fleet could take the most loads that are allowed.
python3 "$here/make_week.py" 1 100 1000000 7 1000 > week.json
refuse
