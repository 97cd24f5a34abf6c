#!/bin/sh
# Plans large weeks with trucks, and checks every line that's printed.
. "$(dirname "$0")/helpers.sh"

check() {
  make_week region --orders 200 "$@"
  expect_plan
  expect_a_full_yard
}

# Many loads to an order, one, and thousands.
check --most-loads 30 --days 5 --trucks 33
check --most-loads 1 --days 2 --trucks 6
check --most-loads 1300 --days 7 --trucks 1000
expect_same_plan_again
