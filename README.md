# Loaded Both Ways
Logging trucks often drive home empty past another forest's waiting timber. This command is for the
dispatcher who plans their week. It reads the week's roads, yards and orders, and combines the hauls
into tours of two or three loads that cut empty driving. If the week gives each yard's trucks, it
also puts every tour on a truck and a day.

It compares its plan with the company's old one, which sends every load on a separate trip from a
yard to the forest, the mill and back. The road times and the old plan come from the company's
Python module, legacy/haulage.py.

## Planning a week
Build the program with `stet build`, which needs Python 3.11 or later and a C compiler. That writes
tmp/main, and a folder tmp/main.foreign that has to stay beside it.

A week is a JSON file. This one is examples/two-valleys.json:

    {
      "shift_minutes": 600,
      "loading_minutes": 30,
      "unloading_minutes": 20,
      "trailers": [
        {"name": "bunk", "carries": ["sawlogs", "pulpwood"]},
        {"name": "chip van", "carries": ["chips"]}
      ],
      "yards": [
        {"name": "Westby", "trailers": ["bunk"]},
        {"name": "Easton", "trailers": ["bunk", "chip van"]}
      ],
      "roads": [
        {"from": "Westby", "to": "Easton", "km": 120, "kmh": 80},
        {"from": "Westby", "to": "Pine Ridge", "km": 10, "kmh": 40},
        {"from": "Westby", "to": "West Pulp", "km": 5, "kmh": 50},
        {"from": "Easton", "to": "Spruce Lake", "km": 20, "kmh": 40},
        {"from": "Easton", "to": "East Sawmill", "km": 2.5, "kmh": 50}
      ],
      "orders": [
        {"mill": "East Sawmill", "wood": "sawlogs", "forest": "Pine Ridge", "loads": 5},
        {"mill": "West Pulp", "wood": "pulpwood", "forest": "Spruce Lake", "loads": 4},
        {"mill": "West Pulp", "wood": "chips", "forest": "Spruce Lake", "loads": 2}
      ]
    }

To plan it, run `tmp/main examples/two-valleys.json`, which prints this:

    From Westby: 5 tours

      4 × bunk, 2 loads, 37.5 km empty (277.5 km as separate trips)
        0:00  Westby → Pine Ridge          10.0 km  (empty)
        0:45  Pine Ridge → East Sawmill   132.5 km  sawlogs
        2:53  East Sawmill → Spruce Lake   22.5 km  (empty)
        3:56  Spruce Lake → West Pulp     145.0 km  pulpwood
        6:22  West Pulp → Westby            5.0 km  (empty)
        6:28  home

      1 × bunk, 1 load, 132.5 km empty
        0:00  Westby → Pine Ridge         10.0 km  (empty)
        0:45  Pine Ridge → East Sawmill  132.5 km  sawlogs
        2:53  East Sawmill → Westby      122.5 km  (empty)
        4:26  home

    From Easton: 2 tours

      2 × chip van, 1 load, 145.0 km empty
        0:00  Easton → Spruce Lake      20.0 km  (empty)
        1:00  Spruce Lake → West Pulp  145.0 km  chips
        3:26  West Pulp → Easton       125.0 km  (empty)
        5:02  home

    Mill          Wood      Ordered  Delivered
    East Sawmill  sawlogs         5          5
    West Pulp     chips           2          2
    West Pulp     pulpwood        4          4

              Tours  Hours      Loaded       Empty
    Old plan     11  52:22  1,532.5 km  1,532.5 km
    New plan      7  40:22  1,532.5 km    572.5 km

    The new plan saves 960.0 km of empty driving (62.6%).
    No other choice of tours saves more.

"4 × bunk" means that the tour is driven four times in the week, with the bunk trailer. Each time is
when the truck leaves, counted from the start of its tour. If the search stops before it's sure of
the best plan, the last line says how much more another might save.

To read the week from standard input, give `-` in place of the file. To list the circuits that the
plan is chosen from, which are the sets of loads that save by sharing a tour, add `--circuits`:

    $ tmp/main --circuits examples/two-valleys.json
    Saves 240.0 km: sawlogs from Pine Ridge to East Sawmill, then pulpwood from Spruce Lake to West Pulp

## What a week holds
Every field is required, except for `days`, `trucks` and `turnaround_minutes`. A week gives its days
and every yard's trucks, or else none of them. Only one that does may give a turnaround.

| Field | What it holds |
|-|-|
| `days` | The days that each truck can work, from 1 to 7 |
| `shift_minutes` | The longest that a tour or a shift may take, up to 10,080 |
| `loading_minutes`, `unloading_minutes` | The time for each load, up to 10,080 |
| `turnaround_minutes` | The wait between a truck's tours, up to 10,080. It's 0 if it's left out |
| `trailers` | Each one's `name`, and the kinds of wood that it `carries` |
| `yards` | Each one's `name`, the names of its `trailers`, and its `trucks` (0 to 1,000) |
| `roads` | `from`, `to`, `km` (up to 40,000, to one decimal place) and `kmh` (1 to 200) |
| `orders` | `mill`, `wood`, `forest` and `loads` (up to 1,000,000) |

Roads go both ways, and may end at junctions. Each yard, forest and mill has to be the end of one.

## Planning for trucks
Add `days` to the week and `trucks` to each yard, and the plan then fits those trucks. A truck works
one shift a day from its own yard. It may drive several tours, and change trailers between them. The
tours are numbered, and each yard's shifts follow them, with the longest first. Here are those lines
for a yard with 2 trucks for 5 days:

    $ tmp/main examples/trucks/turnaround.json | grep -E 'From|Tour [0-9]|Truck'
    From Westby: 2 tours, 1 of 10 shifts
      Tour 1: 1 × chip van, 1 load, 75.0 km empty
      Tour 2: 1 × bunk, 1 load, 50.0 km empty
      Truck 1, day 1: tour 1 at 0:00, tour 2 at 3:40, home at 6:10

Tour 1 is home at 3:20, and this week's turnaround is 20 minutes. A truck waits that long before
each later tour of its day, whether or not it changes trailers, but not before the first or after
the last. The wait counts toward the shift, but isn't in a tour's timetable or either plan's Hours.

A nearer yard may be full, so a combined tour only has to beat separate trips from its own yard, and
the new plan may drive farther empty than the old one. `--circuits` ignores the trucks and the
turnaround.

A yard with no trucks keeps its heading, and counts for the old plan. A week that gets a plan with
such yards left out gets one with them listed, and drives no farther empty. A refusal may name one
for extra trucks.

## When a week is refused
A week that can't be delivered in full gets no plan. If no tour could deliver some orders, the
program names each of them and says why. If it finds no plan for the trucks, it names extra ones:

    $ tmp/main examples/refused/too-few-trucks.json
    loaded-both-ways: too few trucks: 1 more truck at Millside would be enough

"Too few trucks" means that no plan fits. A week of more than 10 loads may instead get "found no
plan that fits the trucks". That means that one might fit, and is mostly seen when it would take
nearly every minute of every shift. Either way, the week is planned once it has the trucks that are
named. Up to 10 loads, they're the fewest that would do. They may take a yard past the limit of
1,000.

| Exit code | What it means |
|-|-|
| 0 | The plan or the list of circuits was printed. |
| 1 | An order can't be delivered, or no plan was found for the trucks. |
| 2 | The input is bad, or tmp/main.foreign is missing. |
| 3 | The output was lost. |
| 4 | The Python module failed, crashed or gave an answer that was refused. |
| 141 | The reader stopped early, as `head` does. There's no message. |

## Limits
### How close a plan is to the best
With trucks, a week of up to 10 loads gets the best plan that fits. Past 10 loads, the search may
stop early. There's then no fixed bound on how far from the best a plan may be, and only its last
line says how far that could be. The worst that was measured drove 4.4% farther empty than the best.
- That's from 4,000 made-up weeks of 11 or more loads that an exhaustive search could solve, most of
  them with short hauls and a nearer yard that's full. Of the 3,090 that had a plan, all got one,
  and all but 3 got the best.
- For 139 weeks of short hauls with up to 200 orders, a much longer search gained 0.7% at most.
- One week of 10,000 short hauls in 168-hour shifts may be worse. Its last line allowed for 7%.
- The last line is often too cautious in a small week. It allowed for 48% on a plan that was the
  best.

### How long it takes
Time and memory grow at least with the cube of the number of orders, and depend on how many of them
can share a tour. These figures are for made-up weeks without trucks.

| Orders | Spread over 200 km, with 8 yards | In one district, where nearly any three fit a tour |
|-|-|-|
| 200 | 1 s, 30 MB | 5 s, 500 MB |
| 500 | 2 to 8 s, 80 MB | 1 minute, 3 GB |
| 1,000 | 1 to 4 minutes, 400 MB | Not tried, as it would need about 25 GB |

A week with trucks takes longer. The search starts from the plan that ignores the trucks, and makes
a second one if it has to leave out yards that have none. These times include all of that, and are
for made-up weeks with 8 yards, some of them full, and 14-hour shifts. With short hauls and shifts
of 24 hours or more, 200 orders can take a minute or so. An older or busy machine may take twice as
long.

| Orders | A plan | A refusal |
|-|-|-|
| 200 | 2 to 25 s | 1 to 30 s |
| 500, spread over 200 km | 5 to 10 s | 20 to 30 s |
| 500, in one district | 90 s, 1 GB | 4 to 7 minutes |

## What's proved
These hold for every week, given what the JSON library read and the road times that Python returned.
The search that chooses the tours and shifts isn't proved. Its answer is checked on every run, so a
plan that breaks these rules is never printed. That it gives an answer at all, and doesn't crash or
run for ever, is only tested.

**The week**
- It's read as written, less any orders for no loads.
- It's refused if it lists a trailer, yard or order twice, gives only some of its days and trucks,
  or gives a turnaround without them.

**The plan**
- Every mill receives exactly its ordered loads of each kind of wood, from the forests ordered.
- Every tour has a trailer from its own yard that carries all of its loads, and is back at that yard
  within the shift.
- A tour of two or three loads runs empty less than any separate trips for them: from its own yard
  if the week has trucks, and otherwise from any yards.
- The old plan sends each order's loads one at a time on the truck that Python chose. Without
  trucks, the new plan never drives farther empty than that.
- Without trucks, no yard could drive a tour's loads, in any sequence, with less empty driving, and
  none that's listed earlier with as little. So you can prefer a yard by listing it first.
- Without trucks, no useful circuit is missed. If two or three loads could save empty driving on one
  tour, the list that the plan is chosen from has them, or two of them, as saving at least as much.
  With trucks, a plan may need tours that aren't on that list, and finding those is only tested.

**The shifts,** in a week with trucks
- Every tour is on exactly one shift, of a truck that its yard has and on one of the week's days.
- No truck works two shifts in a day, or past the end of one, counting its turnarounds.
- No two of a yard's shifts are short enough to join into one, with a turnaround between them.

**The rows and figures to be printed**
- A tour's timetable has a row for each leg, in order, with the right places, time, distance and
  wood, and then the time home. Each leg starts where the last one ended, and leaves time to drive,
  load and unload.
- Each tour is listed once, under its own yard. These figures are right: each yard's number of
  tours, a tour's empty distance and that of its separate trips, each mill's ordered and delivered
  loads, and both plans' tours, hours and distances.
- A shift's first tour leaves at 0:00, and each later one exactly the turnaround after the one
  before it is home. The shift ends when its last tour does.
- No part of a plan is printed until all of it is ready.

The proofs stop short of the page. It's only tested that every tour, shift and figure is then
written out correctly and in its place, and that `--circuits` prints the whole list.

**A refusal**
- Once its road times pass the checks below, a week is refused as undeliverable exactly when it has
  an order that no tour could deliver, from any yard and with any number of other loads.
- Such an order is what's reported even if the trucks are too few as well, and a week without trucks
  is never refused for want of them.
- There's a message for each such order and for no other, and its reason is true. Wording the
  reason and writing the messages out are only tested.

## What's checked on every run
The proofs rest on these checks. If one fails, the program stops and prints no plan.
- **Python's road times** (exit code 4). No detour is quicker than the direct route, or joins two
  sites that have no direct route. Every site has a route to itself. A route takes from 0 to
  4,294,967,295 minutes, is from 0 to 1,000,000,000 km long, and is no faster than 200 km/h. It's
  proved that the check misses no quicker detour, and reports none that isn't there.
- **Python's map** (exit code 4). Two sites have a route if the week's roads join them, and not
  otherwise. It's proved that the check passes exactly when that's so.
- **Python's old plan** (exit code 4). Each of its trips can be driven.
- **The search's choice** (a panic, as it would be a bug). Each chosen circuit can be driven and
  saves something, together they carry no more than was ordered, and the plan saves just what the
  search reckoned.
- **The search's schedule for the trucks** (a panic too). Each tour can be driven from its yard, and
  saves something if it combines loads. Together they carry just what was ordered, the shifts keep
  the rules above, and the plan doesn't beat the search's own limit on what's possible.

## What's only tested
- The road times are compared with two other algorithms for the quickest routes. Times or distances
  that are wrong but consistent, such as seconds for minutes, would pass the checks above.
- Small weeks are compared with an exhaustive search, also on road times that differ with the
  direction. That tests that the choice is the best, that the last line's figure is true, and that
  each circuit of `--circuits` can be driven and saves what it says.
- With trucks, weeks of up to 24 loads and two yards are compared with an exhaustive search, with
  and without a turnaround. That tests that "too few trucks" is never said of a week that they could
  deliver, that the extra trucks are enough, that up to 10 loads get the best plan, and that the
  last line's figure is true.
- Refused weeks are planned again with the extra trucks. Small ones are tried with and without a
  turnaround, and those of up to 200 orders one way or the other.
- Made-up weeks of short hauls test that listing a yard with no trucks does no harm. They also test
  that where a nearer yard is full, the plan is within 5% of one that's split between the yards by
  hand.
- Tests check that a week of millions of loads is refused without a crash, and scripts time the
  refusals.
- Tests check that a turnaround of 0 gives the same plan as none, that `--circuits` ignores a
  turnaround, and that yards with a shift for each tour that they'd get without trucks drive no
  farther empty.
- Tests check that a mistaken week is refused, and that a good one isn't refused as bad input or a
  failure of Python.
- A separate checker goes through every printed line of weeks with up to 500 orders. It covers the
  layout, the order and numbers of tours and shifts, a yard's count of shifts, taking the first
  trailer, and the saving and its percentage.
- The exit codes are tested, including 4 for a module that can't be imported, raises an error, dies
  or returns nonsense.

## Working on it
`stet prove --thorough` proves the claims, and `stet test --thorough --scripts` runs the tests.
NOTES.md has the rules that a change has to keep.

| Where | What's there |
|-|-|
| src/main.stet, src/planner.stet | The command, and the steps from a week to its two plans |
| src/tours.stet, src/plan.stet, src/roster.stet | The rules of a tour, a plan and the shifts |
| src/circuits.stet, src/choice.stet | The search that ignores the trucks |
| src/fleet/ | The search for a week with trucks, which starts in dispatch.stet |
| src/proofs/ | Lemmas for the modules of the same names |
| examples/ | Weeks, most of them beside their plans. Those in refused/ and bad-input/ get none |
| test/, slow/ | Scripts that try the built program. Those in slow/ are run by hand |
