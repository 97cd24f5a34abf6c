#!/bin/sh
# Plans large weeks without trucks, and checks every line of their tours.
. "$(dirname "$0")/helpers.sh"

cp "$project/examples/cariboo.json" week.json
expect_plan

check() {
  make_week region "$@"
  expect_plan
  grep -q ', 3 loads, ' plan
}

# Many orders, orders of a single load, and orders of up to the most loads that are allowed.
check --orders 500 --most-loads 30
check --orders 200 --most-loads 1
check --orders 100 --most-loads 1000000
expect_same_plan_again
