#!/bin/sh
# Plans large weeks with a turnaround, and checks every line that's printed.
. "$(dirname "$0")/helpers.sh"

# The roads are a fifth as long as usual, so that a shift has time for several tours.
check() {
  make_week region --orders 200 --most-loads 30 --days 5 --shrink 5 "$@"
  expect_plan
  expect_a_full_yard
}

check --trucks 13 --turnaround 45
grep -q '^  Truck .* tour .* tour .* tour ' plan

# The longest turnaround that's allowed leaves each truck one tour a day.
check --trucks 30 --turnaround 10080
