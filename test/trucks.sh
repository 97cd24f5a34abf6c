#!/bin/sh
# Plans large weeks with trucks by the built program, $PROGRAM, and checks every line that it prints.
set -eu
here=$(dirname "$0")

# The ticket allows a minute for 200 orders over 8 yards.
check() {
  timeout 60 "$PROGRAM" week.json > plan
  python3 "$here/check_plan.py" week.json plan
}

# Some yards are full in each of these: with many loads to an order, with one, and with thousands.
for size in '200 30 5 33' '200 1 2 6' '200 1300 7 1000'; do
  python3 "$here/make_week.py" 1 $size > week.json
  check
  grep -Eq '^From .* ([0-9,]+) of \1 shifts$' plan
done

# A week always gets the same plan.
"$PROGRAM" week.json | cmp - plan
