#!/bin/sh
# Plans large weeks with trucks by the built program, $PROGRAM, and checks every line that it prints.
set -eu
here=$(dirname "$0")

# The ticket allows a minute for 200 orders over 8 yards.
check() {
  timeout 60 "$PROGRAM" week.json > plan
  python3 "$here/check_plan.py" week.json plan
}

refuse() {
  code=0
  timeout 60 "$PROGRAM" week.json > plan 2> err || code=$?
  test "$code" = 1
  test ! -s plan
  grep -q '^loaded-both-ways: too few trucks: .* would be enough$' err
}

# Some yards are full in each of these: with many loads to an order, with one, and with thousands.
for size in '200 30 5 33' '200 1 2 6' '200 1300 7 1000'; do
  python3 "$here/make_week.py" 1 $size > week.json
  check
  grep -Eq '^From .* ([0-9,]+) of \1 shifts$' plan
done

# A week always gets the same plan.
"$PROGRAM" week.json | cmp - plan

# These have too few trucks, and are planned once they have the extra ones that were named.
for size in '200 30 5 24' '200 1 1 7'; do
  python3 "$here/make_week.py" 1 $size > week.json
  refuse
  python3 - <<'END'
import json, re

week = json.load(open("week.json"))
extra = {yard: int(count) for count, yard in re.findall(r"(\d+) more trucks? at (Yard \d)", open("err").read())}
for yard in week["yards"]:
    yard["trucks"] += extra.get(yard["name"], 0)
json.dump(week, open("week.json", "w"))
END
  check
done

# No fleet could take the most loads that are allowed.
python3 "$here/make_week.py" 1 200 1000000 7 1000 > week.json
refuse
