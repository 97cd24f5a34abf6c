#!/bin/sh
# Plans weeks of short hauls that fill the nearer of two yards.
. "$(dirname "$0")/helpers.sh"

# Split between the yards by hand, these loads come to 467.0 km.
make_week two_yards --loads 40 --days 1
expect_plan --barely-fits
expect_empty_at_most 490

# No plan for these drives less than 2,168.4 km, and this allows 5% more.
make_week two_yards --loads 200 --days 5
expect_plan --barely-fits
expect_empty_at_most 2276
