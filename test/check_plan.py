"""Checks a printed plan against its week: python3 check_plan.py WEEK PLAN [--barely-fits]

It reads every line, and shares no code with the program or with legacy/haulage.py.
"""
import itertools
import json
import re
import sys
from collections import Counter
from fractions import Fraction
from functools import cache

week = json.load(open(sys.argv[1], encoding="utf-8"))
plan = open(sys.argv[2], encoding="utf-8").read()
carries = {trailer["name"]: trailer["carries"] for trailer in week["trailers"]}
yards = {yard["name"]: yard["trailers"] for yard in week["yards"]}
loading, unloading = week["loading_minutes"], week["unloading_minutes"]
days = week.get("days")
turnaround = week.get("turnaround_minutes", 0)
trucks = {yard["name"]: yard.get("trucks") for yard in week["yards"]}
numbers = itertools.count(1)


@cache
def routes_from(start):
    """The Bellman-Ford algorithm, in seconds and tenths of a kilometre."""
    best, changed = {start: (0, 0)}, True
    while changed:
        changed = False
        for road in week["roads"]:
            length = round(road["km"] * 10)
            for here, there in [(road["from"], road["to"]), (road["to"], road["from"])]:
                if here in best:
                    way = (best[here][0] - (-length * 360 // road["kmh"]), best[here][1] + length)
                    if there not in best or way < best[there]:
                        best[there], changed = way, True
    return best


def route(start, end):
    seconds, length = routes_from(start)[end]
    return -(-seconds // 60), length


@cache
def trips_for(wood, forest, mill):
    """Returns the minutes and the empty distance of a trip from each yard that has a trailer."""
    hauling = loading + route(forest, mill)[0] + unloading
    return [
        (route(yard, forest)[0] + hauling + route(mill, yard)[0], route(yard, forest)[1] + route(mill, yard)[1])
        for yard, trailers in yards.items()
        if any(wood in carries[trailer] for trailer in trailers)
    ]


def separate_trip(yard, wood, forest, mill):
    if days:
        return route(yard, forest)[1] + route(mill, yard)[1]
    return min(empty for minutes, empty in trips_for(wood, forest, mill) if minutes <= week["shift_minutes"])


def tenths(text):
    return int(text.replace(",", "").replace(".", ""))


def clock(minutes):
    return f"{minutes // 60}:{minutes % 60:02}"


def distance(length):
    return f"{length // 10:,}.{length % 10} km"


def counted(number, noun):
    return f"{number:,} {noun}{'' if number == 1 else 's'}"


def cells(table):
    return [re.split("  +", line.strip()) for line in table.splitlines()]


def check_tour(yard, trailer, lines):
    """Returns the tour's hauls, its minutes and how far it runs empty."""
    assert trailer in yards[yard]
    place, minutes, empty, hauls = yard, 0, 0, []
    for line in lines[:-1]:
        leg = re.fullmatch(r" +(\S+)  (.+) → (.+?)  +(\S+) km  (.+)", line)
        leaves, start, end, km, wood = leg.groups()
        driving, length = route(start, end)
        if wood == "(empty)":
            empty += length
        else:
            assert wood in carries[trailer]
            hauls.append((wood, start, end))
            minutes += loading
        assert (start, leaves, tenths(km)) == (place, clock(minutes), length), line
        place, minutes = end, minutes + driving + (0 if wood == "(empty)" else unloading)
    assert lines[-1].split() == [clock(minutes), "home"]
    assert place == yard and minutes <= week["shift_minutes"]
    assert trailer == next(name for name in yards[yard] if all(haul[0] in carries[name] for haul in hauls))
    return hauls, minutes, empty


def check_shifts(yard, lines, tours):
    """Takes the times and the minutes of each of the yard's tours, by number."""
    assert len(lines) <= trucks[yard] * days
    driven, lengths = Counter(), []
    for at, line in enumerate(lines):
        listed = [int(number) for number in re.findall(r"tour (\d+) at", line)]
        assert listed and listed == sorted(listed)
        starts = list(itertools.accumulate((tours[number][1] + turnaround for number in listed[:-1]), initial=0))
        home = starts[-1] + tours[listed[-1]][1]
        legs = "".join(f"tour {number} at {clock(start)}, " for number, start in zip(listed, starts))
        assert line == f"  Truck {at // days + 1}, day {at % days + 1}: {legs}home at {clock(home)}"
        driven.update(listed)
        lengths.append(home)
    assert driven == {number: times for number, (times, _) in tours.items()}
    assert all(length <= week["shift_minutes"] for length in lengths)
    assert len(lengths) < 2 or lengths[-1] + turnaround + lengths[-2] > week["shift_minutes"]
    for longest_first in [lengths, [minutes for _, minutes in tours.values()]]:
        assert longest_first == sorted(longest_first, reverse=True)


def check_yard(yard, section, delivered):
    """Returns the yard's tours, minutes, loaded distance and empty distance."""
    title, *runs = section.split("\n\n")
    shifts = runs.pop().splitlines() if days and runs else []
    totals, tours, seen = Counter(), {}, set()
    for run in runs:
        heading, *lines = run.splitlines()
        number = next(numbers)
        label = f"  Tour {number}: " if days else "  "
        times, trailer = re.match(label + r"([1-9]\d*) × (.+), \d loads?, ", heading).groups()
        hauls, minutes, empty = check_tour(yard, trailer, lines)
        assert tuple(hauls) not in seen
        seen.add(tuple(hauls))
        tours[number] = int(times), minutes
        expected = f"{label}{times} × {trailer}, {counted(len(hauls), 'load')}, {distance(empty)} empty"
        separate = sum(separate_trip(yard, *haul) for haul in hauls)
        if len(hauls) == 1:
            assert empty == separate, heading
        else:
            assert len(hauls) in (2, 3) and empty < separate, heading
            expected += f" ({distance(separate)} as separate trips)"
        assert heading == expected
        for haul in hauls:
            delivered[haul] += int(times)
        totals.update(totals_of(int(times), hauls, minutes, empty))
    expected = f"From {yard}: {counted(totals['tours'], 'tour')}"
    if days:
        check_shifts(yard, shifts, tours)
        expected += f", {len(shifts):,} of {counted(trucks[yard] * days, 'shift')}"
    assert title == expected
    return totals


def totals_of(times, hauls, minutes, empty):
    loaded = sum(route(forest, mill)[1] for _, forest, mill in hauls)
    return {"tours": times, "minutes": times * minutes, "loaded": times * loaded, "empty": times * empty}


def totals_row(title, totals):
    lengths = [distance(totals["loaded"]), distance(totals["empty"])]
    return [title, f"{totals['tours']:,}", clock(totals["minutes"]), *lengths]


tours, deliveries, comparison, verdict = plan.rsplit("\n\n", 3)
ordered = {(o["wood"], o["forest"], o["mill"]): o["loads"] for o in week["orders"]}
delivered, new = Counter(), Counter()
for yard, section in zip(yards, re.split(r"\n\n(?=From )", tours), strict=True):
    new.update(check_yard(yard, section, delivered))
assert delivered == ordered

by_mill, old = Counter(), Counter()
for (wood, forest, mill), loads in ordered.items():
    by_mill[mill, wood] += loads
    quickest = min(trips_for(wood, forest, mill), key=lambda trip: trip[0])
    old.update(totals_of(loads, [(wood, forest, mill)], *quickest))
assert cells(deliveries) == [["Mill", "Wood", "Ordered", "Delivered"]] + [
    [mill, wood, f"{loads:,}", f"{loads:,}"] for (mill, wood), loads in sorted(by_mill.items())
]
assert cells(comparison) == [
    ["Tours", "Hours", "Loaded", "Empty"],
    totals_row("Old plan", old),
    totals_row("New plan", new),
]

saved = old["empty"] - new["empty"]
saving, optimality = verdict.splitlines()
if days and saved < 0:
    assert saving == f"The new plan drives {distance(-saved)} farther empty than the old one, which ignores the trucks."
elif days and saved == 0:
    assert saving == "The new plan drives as far empty as the old one."
else:
    share = round(Fraction(1000 * saved, old["empty"]))
    assert saved > 0
    assert saving == f"The new plan saves {distance(saved)} of empty driving ({share // 10}.{share % 10}%)."

# On these weeks, the plan has to come within 1% of the greatest possible saving. With trucks there
# may be no saving, so it has to come within 1% of the least possible empty distance. That isn't
# asked of a week with no shift to spare, where whole shifts fall further short of the search's limit.
if optimality != "No other choice of tours saves more.":
    shortfall = re.fullmatch(r"Another choice of tours might save up to (\S+) km more\.", optimality)
    assert 0 < tenths(shortfall[1]) <= new["empty"]
    assert "--barely-fits" in sys.argv or tenths(shortfall[1]) * 100 < (new["empty"] if days else saved)
