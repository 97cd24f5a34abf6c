# Reviews

## 2027-01-09, at 5c0d1e1
Two small bugs were found. No printed plan broke any of the rules that must always hold.

### What was tried
- 4,000 weeks of up to 24 loads and 4 yards, against an exhaustive search written for this review.
  They had ties, roads of no length, shared sites and turnarounds from 0 to 10,080. Every plan was
  the best, every "too few trucks" was true, and the extra trucks were always enough.
- About 3,200 weeks of up to 100 orders, 15 yards and 1,000,000 loads an order. Each plan's lines
  went through test/check_plan.py, less its test of how near the plan is to the best.
- 1,000 weeks built from shifts that are full to within 7 minutes. All were planned.
- 1,500 small refusals, planned again with fewer extra trucks. At most one could be spared.
- About 30 weeks of 200 to 500 orders, with up to 36 yards and 96,000 roads.
- Odd numbers and names, a repeated field, no orders or yards, a file that's cut short, doubled or
  in another encoding, links, a full disk, and piping the program into itself.

### Bugs
**1. Without trucks, a tie for a combined tour may not go to the yard that's listed first.**
- Input: examples/two-valleys.json with its two yards swapped, so that Easton is first.
- Right answer: Easton drives the four two-load tours, as NOTES.md says that "a tie goes to the yard
  and trailer listed first". From either yard, the two loads run 37.5 km empty and take 6:28. To see
  Easton's tour, which takes the pulpwood first, leave Westby out of the yards.
- What it did: it printed "From Westby: 4 tours", and gave Easton only the single trips. The totals
  are right, but a dispatcher can't prefer a yard by listing it first.

**2. A week with trucks can panic where it should be refused.** It's within README.md's limits, but
no real week is like it. All three weeks that did this had millions of loads, and trips that take no
time. This prints one of them:

```python
import json

roads = [(1, 0, 30), (2, 1, 0), (3, 1, 15), (4, 1, 0), (5, 0, 45), (6, 0, 15), (7, 1, 0)]
orders = """0a6:10 5a2:760831 7b2:807113 2a7:641903 4a1:852366 6b7:658213 0a4:1 7a4:622818 2b1:1
    5a6:818478 5a7:718608 3a7:1 2a1:10 6b3:100000 6b6:465671 1b5:987015 3b2:488548 4b5:1 5b4:19380
    7a2:100000 7b3:10 1a4:100000 4b7:642451 1a7:10 5b2:631531 1a1:895458""".split()
print(json.dumps({
    "days": 1, "shift_minutes": 480, "loading_minutes": 0, "unloading_minutes": 0,
    "trailers": [{"name": "ab", "carries": ["a", "b"]}, {"name": "b", "carries": ["b"]}],
    "yards": [{"name": "0", "trailers": ["b"], "trucks": 1000},
              {"name": "4", "trailers": ["ab", "b"], "trucks": 1000}],
    "roads": [{"from": str(a), "to": str(b), "km": km, "kmh": 60} for a, b, km in roads],
    "orders": [{"mill": o[0], "wood": o[1], "forest": o[2], "loads": int(o[4:])} for o in orders],
}))
```

- Right answer: exit code 1, and a refusal that names extra trucks, since 2,000 shifts can't carry
  these loads. That's what it does if `loading_minutes` is 1, or `days` is 7.
- What it did: it exited with 101, and printed "stopped: Overflow at src/fleet/relaxation.stet:50"
  and a trace.

### For the owner to decide
README.md or NOTES.md already names the first three of these gaps.
- **A turnaround can make "too few trucks" ask for a truck that isn't needed.** Take one truck for
  one day, based at the mill, and two loads from a forest 90 km away at 60 km/h. With 30 minutes to
  load, 20 to unload and a turnaround of 30, two trips take 8:10, so an 8-hour shift is refused. One
  tour with both loads would take 7:40, but saves no empty driving. Move the yard 0.1 km from the
  mill, and that tour is planned. This follows your ruling on forbidden tours.
- **Just past 10 loads, a plan can be well short of the best.** A week of 17 loads and 2 shifts got
  394.5 km empty where 342.5 km fits, which is 15% more. Its last line did say that 52.0 km more
  might be saved. It was the only such week among those that were compared with the best.
- **Wrong times that agree with each other give no warning.** With a copy of the Python module that
  halves its minutes, examples/two-valleys.json is planned as 24:51 of work, where it takes 40:22.
- **Refusing 200 orders in one district takes about a minute,** where README.md says 1 to 30 s. The
  week from `test/make_week.py 3 200 30 1 0 15`, with its roads a tenth as long and 100 trucks at
  each of the first two yards, took 62 s. The ticket for trucks asked for under a minute.

## 2027-01-09, at 17c70e3
This review looked where the one above didn't, and found one more bug. No printed plan broke any of
the rules that must always hold. The code hasn't changed, so the two bugs above are still open.

### What was tried
- 3,000 weeks without trucks, of up to 16 orders or 600 loads, against an exhaustive search written
  for this review. `--circuits` always listed just the right circuits and savings, in order. Every
  plan was the best, though in 136 the last line allowed that another might save more.
- About 1,200 weeks with trucks, of up to 200 orders, with uneven yards, turnarounds and shifts of 8
  to 168 hours. Each plan went through test/check_plan.py, less its test of how near the plan is to
  the best. The 381 refusals were tried again with the extra trucks, which were enough wherever
  they kept a yard within 1,000. No week took over 25 s.
- About 900 weeks with and without a yard that has no trucks, and 62 with a truck added at a time.
- 400 weeks with very long roads or up to 1,000,000 loads an order, and a few with 200 yards or with
  30 trailers of each kind.
- A Python module that prints, reads its input, leaves a thread running, recurses or is interrupted.
  Stray Python files in the current folder, `PYTHONPATH`, an empty environment, closed streams, a
  moved or linked program, and names in other scripts.

### Bugs
**1. A week that fits with hours to spare is refused, or drives twice as far empty, if a nearer yard
with no trucks is listed.** This prints a week of 12 loads, for one truck and a 12-hour shift:

```python
import json

loads, days, shift = 12, 1, 720
roads = [("Near", "A", 1), ("Far", "A", 20), ("A", "B", 2)]
roads += [("AB"[i % 2], f"F{i}", 1 + i % 7) for i in range(loads)]
print(json.dumps({
    "days": days, "shift_minutes": shift, "loading_minutes": 15, "unloading_minutes": 10,
    "trailers": [{"name": "bunk", "carries": ["logs"]}],
    "yards": [{"name": "Near", "trailers": ["bunk"], "trucks": 0},
              {"name": "Far", "trailers": ["bunk"], "trucks": 1}],
    "roads": [{"from": a, "to": b, "km": km, "kmh": 60} for a, b, km in roads],
    "orders": [{"mill": "BA"[i % 2], "wood": "logs", "forest": f"F{i}", "loads": 1}
               for i in range(loads)],
}))
```

- Right answer: Far's truck drives four tours of three loads, runs 211.0 km empty, and is home at
  9:38. The program prints that plan if Near is left out of the yards, and a yard with no trucks
  can't change which plans fit. README.md lets the search give up, but "mostly" when a plan "would
  take nearly every minute of every shift", and this one leaves 2:22 of its only shift.
- What it did: it exited with 1, and printed "found no plan that fits the trucks: 1 more truck at
  Near would be enough". So the dispatcher is sent for a truck that isn't needed.
- With more room it prints a plan, but a poor one. The last line does admit the gap.

  | `loads, days, shift` | With Near listed | With Near left out |
  |-|-|-|
  | 12, 1, 780 | Refused | 211.0 km empty |
  | 12, 1, 840, or a shift of 10,080 | 463.0 km empty | 211.0 km empty |
  | 11, 1, 720 | 332.0 km empty | 204.0 km empty |
  | 60, 5, 720 | 1,698.0 km empty | 1,074.0 km empty |

- How often: 263 made-up weeks had short hauls and one or two loads an order. Each was planned, its
  yards were given just the shifts that the plan used, and then a yard with no trucks was added. Of
  the 107 with shifts of 12 or 14 hours, 2 were then refused and 24 drove over 5% farther empty. Of
  the 156 with shifts of 24 hours or more, 17 were refused and 82 drove over 5% farther. It wasn't
  seen in 364 similar weeks with plenty of trucks at the other yards.

### For the owner to decide
- **How far from the best may a plan be?** README.md sets no limit past 10 loads. The review above
  saw 15% once, but the weeks under this review's bug drove up to 2.9 times as far empty as a plan
  that fits.
