# Loaded Both Ways
Combines a week's timber hauls into tours of two or three loads that cut empty driving. It prints
the tours from each home yard, and compares them with the old plan, which sends every load out and
back. The road times and the old plan come from a Python module, legacy/haulage.py.

## Running it
Build it with `stet build`, which needs Python 3.11 or later and a C compiler. Keep the folder
tmp/main.foreign beside the program.

    tmp/main examples/two-valleys.json          # the plan
    tmp/main --circuits examples/cariboo.json   # the circuits that a plan is chosen from

The first prints examples/two-valleys.txt, which begins and ends like this. Each time is when the
truck leaves, counted from the start of its shift.

    From Westby: 5 tours

      4 × bunk, 2 loads, 37.5 km empty (277.5 km as separate trips)
        0:00  Westby → Pine Ridge          10.0 km  (empty)
        0:45  Pine Ridge → East Sawmill   132.5 km  sawlogs
        2:53  East Sawmill → Spruce Lake   22.5 km  (empty)
        3:56  Spruce Lake → West Pulp     145.0 km  pulpwood
        6:22  West Pulp → Westby            5.0 km  (empty)
        6:28  home
    …
              Tours  Hours      Loaded       Empty
    Old plan     11  52:22  1,532.5 km  1,532.5 km
    New plan      7  40:22  1,532.5 km    572.5 km

    The new plan saves 960.0 km of empty driving (62.6%).
    No other choice of tours saves more.

If the search stops before it's sure of the best plan, the last line says how much more another
might save. On made-up weeks, 500 orders take about 2 seconds, and 1,000 take about 80 and 400 MB.

It exits with 1 if an order can't be delivered, 2 for bad input, 3 if the output was lost and 4 if
the Python module failed.

## The week
A week is a JSON file, or `-` for standard input. Every field is required.

| Field | What it holds |
|-|-|
| `shift_minutes` | The longest that a tour may take, up to 10,080 |
| `loading_minutes`, `unloading_minutes` | The time for each load, up to 10,080 |
| `trailers` | Each one's `name`, and the kinds of wood that it `carries` |
| `yards` | Each one's `name`, and the names of its `trailers` |
| `roads` | `from`, `to`, `km` (up to 40,000, to one decimal place) and `kmh` (1 to 200) |
| `orders` | `mill`, `wood`, `forest` and `loads` (up to 1,000,000) |

Roads go both ways, and may end at junctions. Each yard, forest and mill has to be the end of one.

## What's proved
These hold for every plan, given the week as it was read and the road times that Python returned.
- Every mill receives exactly its ordered loads of each kind of wood, from the forests ordered.
- Every tour has a trailer from its own yard that carries all of its loads, and is back at that yard
  within the shift.
- A tour of two or three loads runs empty less than any separate trips for them, from any yards.
- The new plan never drives farther empty than the old one.
- A week is only refused as undeliverable if no yard can make a separate trip for one of its orders.

The search for circuits and the old plan aren't proved, so **their answers are checked on every
run**, and the proofs rest on those checks. If a chosen circuit can't be driven, saves nothing or
carries too much, or if an old trip can't be driven, the program stops and prints no plan.

## What's only tested
- The road times, against two other algorithms.
- That no useful circuit is missed, that the choice is the best, and the last line's figure. Small
  weeks are compared with an exhaustive search.
- Reading the week and printing the plan. A separate checker goes through every printed tour of
  weeks with up to 500 orders.
