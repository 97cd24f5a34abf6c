"""Checks a printed plan against its week: python3 check_plan.py WEEK PLAN

It shares no code with the program or with legacy/haulage.py.
"""
import json
import re
import sys
from collections import Counter
from functools import cache

week = json.load(open(sys.argv[1], encoding="utf-8"))
plan = open(sys.argv[2], encoding="utf-8").read()
carries = {trailer["name"]: trailer["carries"] for trailer in week["trailers"]}
yards = {yard["name"]: yard["trailers"] for yard in week["yards"]}
loading, unloading = week["loading_minutes"], week["unloading_minutes"]


@cache
def routes_from(start):
    """The Bellman-Ford algorithm, in seconds and tenths of a kilometre."""
    best, changed = {start: (0, 0)}, True
    while changed:
        changed = False
        for road in week["roads"]:
            length = round(road["km"] * 10)
            for here, there in [(road["from"], road["to"]), (road["to"], road["from"])]:
                if here in best:
                    way = (best[here][0] - (-length * 360 // road["kmh"]), best[here][1] + length)
                    if there not in best or way < best[there]:
                        best[there], changed = way, True
    return best


def route(start, end):
    seconds, length = routes_from(start)[end]
    return -(-seconds // 60), length


@cache
def separate_trip(wood, forest, mill):
    hauling = loading + route(forest, mill)[0] + unloading
    return min(
        route(yard, forest)[1] + route(mill, yard)[1]
        for yard, trailers in yards.items()
        if any(wood in carries[trailer] for trailer in trailers)
        and route(yard, forest)[0] + hauling + route(mill, yard)[0] <= week["shift_minutes"]
    )


def tenths(text):
    return int(text.replace(",", "").replace(".", ""))


def clock(minutes):
    return f"{minutes // 60}:{minutes % 60:02}"


def check_tour(yard, trailer, lines):
    """Returns the tour's hauls and how far it runs empty."""
    assert trailer in yards[yard]
    place, minutes, empty, hauls = yard, 0, 0, []
    for line in lines[:-1]:
        leg = re.fullmatch(r" +(\S+)  (.+) → (.+?)  +(\S+) km  (.+)", line)
        leaves, start, end, km, wood = leg.groups()
        driving, length = route(start, end)
        if wood == "(empty)":
            empty += length
        else:
            assert wood in carries[trailer]
            hauls.append((wood, start, end))
            minutes += loading
        assert (start, leaves, tenths(km)) == (place, clock(minutes), length), line
        place, minutes = end, minutes + driving + (0 if wood == "(empty)" else unloading)
    assert lines[-1].split() == [clock(minutes), "home"]
    assert place == yard and minutes <= week["shift_minutes"]
    return hauls, empty


delivered, total_empty = Counter(), 0
for paragraph in plan.split("\n\n"):
    heading, *lines = paragraph.splitlines()
    if found := re.fullmatch(r"From (.+): \S+ tours?", heading):
        yard = found[1]
    elif found := re.fullmatch(r"  (\S+) × (.+), (\d) loads?, (\S+) km empty(?: \((\S+) km .*)?", heading):
        hauls, empty = check_tour(yard, found[2], lines)
        assert (len(hauls), empty) == (int(found[3]), tenths(found[4])), heading
        if len(hauls) > 1:
            assert empty < sum(separate_trip(*haul) for haul in hauls) == tenths(found[5]), heading
        for haul in hauls:
            delivered[haul] += int(found[1])
        total_empty += empty * int(found[1])

assert delivered == {(o["wood"], o["forest"], o["mill"]): o["loads"] for o in week["orders"]}
old_empty, new_empty = map(tenths, re.findall(r"^(?:Old|New) plan .* (\S+) km$", plan, re.M))
assert total_empty == new_empty <= old_empty
saved = tenths(re.search(r"saves (\S+) km of empty", plan)[1])
assert saved == old_empty - new_empty

# On these weeks, the plan has to come within 1% of the greatest possible saving.
if shortfall := re.search(r"might save up to (\S+) km", plan):
    assert tenths(shortfall[1]) * 100 < saved
