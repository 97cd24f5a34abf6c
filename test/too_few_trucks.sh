#!/bin/sh
# Has large weeks refused, and then tries the extra trucks that were named.
. "$(dirname "$0")/helpers.sh"

add_named_trucks() {
  python3 - <<'END'
import json, re

week = json.load(open("week.json"))
extra = {yard: int(count) for count, yard in re.findall(r"(\d+) more trucks? at (Yard \d)", open("err").read())}
for yard in week["yards"]:
    yard["trucks"] += extra.get(yard["name"], 0)
json.dump(week, open("week.json", "w"))
END
}

refuse_and_retry() {
  make_week "$@"
  expect_too_few_trucks
  add_named_trucks
  expect_plan --barely-fits
}

refuse_and_retry region --orders 200 --most-loads 30 --days 5 --trucks 24
refuse_and_retry region --orders 200 --most-loads 1 --days 1 --trucks 7

# Here the extra trucks go to yards that have none.
refuse_and_retry district --seed 3

# No fleet could take the most loads that are allowed.
make_week region --orders 100 --most-loads 1000000 --days 7 --trucks 1000
expect_too_few_trucks
