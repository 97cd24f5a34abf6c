#!/bin/sh
# Plans large weeks with the built program, $PROGRAM, and checks every line of their tours.
set -eu
here=$(dirname "$0")

check() {
  "$PROGRAM" "$1" > plan
  python3 "$here/check_plan.py" "$1" plan
}

check "$here/../examples/cariboo.json"

# Many orders, orders of a single load, and orders of up to the most loads that are allowed.
for size in '500 30' '200 1' '100 1000000'; do
  python3 "$here/make_week.py" 1 $size > week.json
  check week.json
  grep -q ', 3 loads, ' plan
done

# A week always gets the same plan.
"$PROGRAM" week.json | cmp - plan
