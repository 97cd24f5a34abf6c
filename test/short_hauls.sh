#!/bin/sh
# Has the built program, $PROGRAM, plan weeks of short hauls that fill the nearer of two yards.
set -eu
here=$(dirname "$0")

# Takes the loads, the days, and the most that the plan may drive empty. Each order is for one load.
check() {
  python3 - "$1" "$2" > week.json <<'END'
import json, sys

loads, days = map(int, sys.argv[1:])
roads = [("Near", "A", 1), ("Far", "A", 20), ("A", "B", 2)]
roads += [("AB"[i % 2], f"F{i}", 1 + i % 7) for i in range(loads)]
print(json.dumps({
    "days": days, "shift_minutes": 720, "loading_minutes": 15, "unloading_minutes": 10,
    "trailers": [{"name": "bunk", "carries": ["logs"]}],
    "yards": [{"name": "Near", "trailers": ["bunk"], "trucks": 1},
              {"name": "Far", "trailers": ["bunk"], "trucks": 2}],
    "roads": [{"from": a, "to": b, "km": km, "kmh": 60} for a, b, km in roads],
    "orders": [{"mill": "BA"[i % 2], "wood": "logs", "forest": f"F{i}", "loads": 1}
               for i in range(loads)],
}))
END
  timeout 60 "$PROGRAM" week.json > plan
  python3 "$here/check_plan.py" week.json plan --barely-fits
  grep '^New plan' plan | tr -d , | awk -v most="$3" '{ print; exit $(NF - 1) > most }'
}

# Split between the yards by hand, these loads come to 467.0 km.
check 40 1 490

# No plan for these drives less than 2,168.4 km, and this allows 5% more.
check 200 5 2276
