#!/bin/sh
# Changes the Python module in a copy of the built program, $PROGRAM. Each fault has to end with 4, a
# message and no plan, and a change that's no fault has to leave the plan as it was.
. "$(dirname "$0")/helpers.sh"

name=$(basename "$PROGRAM")
cp -Rp "$PROGRAM" "$PROGRAM.foreign" .
module=$(ls "$name".foreign/*/project/haulage.py)
rm -rf "$(dirname "$module")/__pycache__"

# Takes a line of Python to add to the module, and the end of the message that it should cause.
check() {
  { cat "$project/legacy/haulage.py"; echo "$1"; } > "$module"
  code=0
  "./$name" "$project/examples/two-valleys.json" > out 2> err || code=$?
  if [ "$code" != 4 ] || [ -s out ] || [ "$(tail -n 1 err)" != "loaded-both-ways: the Python module $2" ]; then
    echo "With '$1', it exited with $code and printed:"
    cat out err
    exit 1
  fi
}

crashed="failed: it crashed, or its answer couldn't be read"
check 'import lost' "failed: ModuleNotFoundError: No module named 'lost'"
check 'def road_times(*_): raise ValueError("no map")' 'failed: ValueError: no map'
check 'def road_times(*_): import os; os._exit(0)' "$crashed"
check 'def road_times(*_): return {"Westby": {"Easton": (1.5, 2)}}' "$crashed"
check 'def road_times(*_): return {"Westby": {"Easton": (10 ** 30, 2)}}' "$crashed"
check 'def road_times(*_): return {}' 'gave no route from Westby to itself'
check 'def _quickest_routes(_, start): return {start: (0, 0)}' \
  'gave no route from Westby to Easton, though roads join them'
check 'def _quickest_routes(_, start): return {start: (0, 110.3)}' \
  "gave a route from Westby to Westby that's out of range: 110.3 km in 0 minutes"
check 'def out_and_back(*_): import sys; sys.exit()' "$crashed"
check 'def out_and_back(*_): return [("", "", [])] * 3' "$crashed"
check 'def out_and_back(*_): return [("Westby", "bunk", [])] * 3' "made a plan that can't be driven"

# A distance that can't be held is named as the module gave it.
for km in NaN Infinity -Infinity 1E+18 -1E+30; do
  check "def _quickest_routes(_, start): return {start: (0, '$km')}" \
    "failed: ValueError: $km km isn't a distance"
done

# It makes no difference what kind of number a distance is, or that floats don't add up exactly.
for seed in 1 2 3; do
  make_week region --seed $seed --orders 20 --most-loads 9
  "$PROGRAM" week.json > plan
  for km in 'float(km)' 'float(km) + 1e-9' 'float(km) - 1e-9'; do
    cat "$project/legacy/haulage.py" - > "$module" <<END
_exact = _quickest_routes
def _quickest_routes(*given):
    return {end: (minutes, $km) for end, (minutes, km) in _exact(*given).items()}
END
    "./$name" week.json | cmp - plan
  done
done
