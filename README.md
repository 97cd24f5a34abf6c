# Loaded Both Ways
Combines a week's timber hauls into tours of two or three loads that cut empty driving. It prints
the tours from each home yard, and compares them with the old plan, which sends every load out and
back. The road times and the old plan come from a Python module, legacy/haulage.py.

## Running it
Build it with `stet build`, which needs Python 3.11 or later and a C compiler. Keep the folder
tmp/main.foreign beside the program.

    tmp/main examples/two-valleys.json          # the plan
    tmp/main --circuits examples/cariboo.json   # the circuits that a plan is chosen from

The first prints examples/two-valleys.txt, which begins and ends like this. Each time is when the
truck leaves, counted from the start of its shift.

    From Westby: 5 tours

      4 × bunk, 2 loads, 37.5 km empty (277.5 km as separate trips)
        0:00  Westby → Pine Ridge          10.0 km  (empty)
        0:45  Pine Ridge → East Sawmill   132.5 km  sawlogs
        2:53  East Sawmill → Spruce Lake   22.5 km  (empty)
        3:56  Spruce Lake → West Pulp     145.0 km  pulpwood
        6:22  West Pulp → Westby            5.0 km  (empty)
        6:28  home
    …
              Tours  Hours      Loaded       Empty
    Old plan     11  52:22  1,532.5 km  1,532.5 km
    New plan      7  40:22  1,532.5 km    572.5 km

    The new plan saves 960.0 km of empty driving (62.6%).
    No other choice of tours saves more.

If the search stops before it's sure of the best plan, the last line says how much more another
might save.

Time and memory grow at least with the cube of the number of orders, and depend on how many of them
can share a tour. These figures are for made-up weeks.

| Orders | Spread over 200 km, with 8 yards | In one district, where nearly any three fit a tour |
|-|-|-|
| 200 | 1 s, 30 MB | 5 s, 500 MB |
| 500 | 2 to 8 s, 80 MB | 1 minute, 3 GB |
| 1,000 | 1 to 4 minutes, 400 MB | Not tried, as it would need about 25 GB |

It exits with 1 if an order can't be delivered, 2 for bad input, 3 if the output was lost and 4 if
the Python module failed, crashed or gave an answer that was refused. It also exits with 2 if
tmp/main.foreign is missing, and quietly with 141 if its reader stops early, as `| head` does.

## The week
A week is a JSON file, or `-` for standard input. Every field is required.

| Field | What it holds |
|-|-|
| `shift_minutes` | The longest that a tour may take, up to 10,080 |
| `loading_minutes`, `unloading_minutes` | The time for each load, up to 10,080 |
| `trailers` | Each one's `name`, and the kinds of wood that it `carries` |
| `yards` | Each one's `name`, and the names of its `trailers` |
| `roads` | `from`, `to`, `km` (up to 40,000, to one decimal place) and `kmh` (1 to 200) |
| `orders` | `mill`, `wood`, `forest` and `loads` (up to 1,000,000) |

Roads go both ways, and may end at junctions. Each yard, forest and mill has to be the end of one.

## What's proved
These hold for every week, given what the JSON library read and the road times that Python returned.

**The week.** It's read as written, less any orders for no loads, and no trailer, yard or order
is in it twice.

**The plan**
- Every mill receives exactly its ordered loads of each kind of wood, from the forests ordered.
- Every tour has a trailer from its own yard that carries all of its loads, and is back at that yard
  within the shift.
- A tour of two or three loads runs empty less than any separate trips for them, from any yards.
- The old plan sends each order's loads one at a time on the truck that Python chose, and the new
  plan never drives farther empty than that.
- No useful circuit is missed. If a tour of two or three loads would save empty driving, the list of
  circuits has those loads, or two of them, down as saving at least as much. Choosing from that list
  isn't proved.

**What's printed**
- A tour's timetable has a row for each leg, in order, with the right places, time, distance and
  wood, and then the time home. Each leg starts where the last one ended, and leaves time to drive,
  load and unload.
- Each tour is listed once, under its own yard. These figures are right: each yard's number of
  tours, a tour's empty distance and that of its separate trips, each mill's ordered and delivered
  loads, and both plans' tours, hours and distances.
- No part of a plan is printed until all of it is ready.

The proofs stop at those rows and figures. Writing a distance as text, and putting each row and
figure in its place on the page, are only tested.

**A refusal**
- A week is refused as undeliverable exactly when its road times pass the checks below and it has an
  order that no tour could deliver, from any yard and with any number of other loads.
- There's a message for each such order and for no other, and its reason is true. Wording the
  reason and writing the messages out are only tested.

## What's checked on every run
The proofs rest on these checks. If one fails, the program stops and prints no plan.
- **Python's road times** (exit code 4). No detour is quicker than the direct route, or joins two
  sites that have no direct route. Every site has a route to itself. A route takes from 0 to
  4,294,967,295 minutes, is from 0 to 1,000,000,000 km long, and is no faster than 200 km/h. It's
  proved that the check misses no quicker detour, and reports none that isn't there.
- **Python's map** (exit code 4). Two sites have a route if the week's roads join them, and not
  otherwise. It's proved that the check passes exactly when that's so.
- **Python's old plan** (exit code 4). Each of its trips can be driven.
- **The search's choice** (a panic, as it would be a bug). Each chosen circuit can be driven and
  saves something, together they carry no more than was ordered, and the plan saves just what the
  search reckoned.

## What's only tested
- That the road times are those of the quickest routes, against two other algorithms. Times or
  distances that are wrong but consistent, such as seconds for minutes, would pass the checks above.
- That the choice is the best, the last line's figure, and that each circuit of `--circuits` can be
  driven and saves what it says. Small weeks are compared with an exhaustive search, also on road
  times that differ with the direction.
- Refusing a mistaken week, and that a good one isn't refused as bad input or a failure of Python.
- The layout, and the saving and its percentage. A separate checker goes through every printed line
  of weeks with up to 500 orders.
- The exit codes, including 4 for a module that can't be imported, raises an error, dies or returns
  nonsense.
