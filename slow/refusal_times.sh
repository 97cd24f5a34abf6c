#!/bin/sh
# Has weeks of 200 orders in one district refused, each within the 30 s that README.md gives. It's
# too slow for the gate, so run it by hand on an idle machine:
#
#     PROGRAM=tmp/main slow/refusal_times.sh
. "$(dirname "$0")/../test/helpers.sh"
enter_empty_folder
time_limit=30

for seed in 1 2 3 4 5 6 7 8 9 10 11 12; do
  make_week district --seed $seed
  start=$(date +%s)
  expect_too_few_trucks
  echo "Seed $seed took $(($(date +%s) - start)) s"
done
