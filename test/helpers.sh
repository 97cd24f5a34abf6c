# What the scripts in test/ and slow/ share. They run the built program, $PROGRAM, on week.json in
# the current folder, and keep what it prints in the files plan and err.
set -eu
project=$(cd "$(dirname "$0")/.." && pwd)

# The seconds that a run may take. A week of 200 orders over 8 yards has to be done within a minute.
time_limit=60

# The gate starts each script in an empty folder. One that's run by hand has to make its own.
enter_empty_folder() {
  PROGRAM=$(cd "$(dirname "$PROGRAM")" && pwd)/$(basename "$PROGRAM")
  folder=$(mktemp -d)
  trap 'rm -r "$folder"' EXIT
  cd "$folder"
}

# Takes the arguments of make_week.py.
make_week() {
  python3 "$project/test/make_week.py" "$@" > week.json
}

# The week gets a plan, and every line of it is right. Takes the options of check_plan.py.
expect_plan() {
  timeout "$time_limit" "$PROGRAM" week.json > plan
  python3 "$project/test/check_plan.py" week.json plan "$@"
}

expect_same_plan_again() {
  "$PROGRAM" week.json | cmp - plan
}

expect_a_full_yard() {
  grep -Eq '^From .* ([0-9,]+) of \1 shifts$' plan
}

# Takes the most kilometres that the new plan may drive empty.
expect_empty_at_most() {
  grep '^New plan' plan | tr -d , | awk -v most="$1" '{ print; exit $(NF - 1) > most }'
}

expect_too_few_trucks() {
  code=0
  timeout "$time_limit" "$PROGRAM" week.json > plan 2> err || code=$?
  test "$code" = 1
  test ! -s plan
  grep -q '^loaded-both-ways: too few trucks: .* would be enough$' err
}
