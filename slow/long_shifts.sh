#!/bin/sh
# Plans a week with about 1,000 short hauls to a shift. It takes a minute, so run it by hand:
#
#     PROGRAM=tmp/main slow/long_shifts.sh
. "$(dirname "$0")/../test/helpers.sh"
enter_empty_folder
time_limit=300

make_week region --orders 200 --most-loads 100 --days 1 --trucks 1 1 1 2 --shrink 30 \
  --shift 10080 --loading 1 --unloading 0
expect_plan --barely-fits

# No plan drives less than 33,793.8 km, and this allows 10% more.
expect_empty_at_most 37173
