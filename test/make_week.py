"""Prints a made-up week as JSON. The same arguments always give the same week."""
import argparse
import json
import math
import random
import sys


def draw_map(rng, order_count):
    """Returns the roads, the yards, and every haul that might be ordered.

    Highways join a grid of towns 200 km across, and every site has a spur to its nearest town.
    """
    roads, spots = [], {}

    def add_road(start, end, kmh):
        km = round(math.dist(spots[start], spots[end]) * rng.uniform(1.1, 1.4), 1)
        roads.append({"from": start, "to": end, "km": km, "kmh": kmh})

    for x in range(6):
        for y in range(6):
            spots[f"Town {x}{y}"] = (x * 40 + rng.uniform(-12, 12), y * 40 + rng.uniform(-12, 12))
            if x:
                add_road(f"Town {x}{y}", f"Town {x - 1}{y}", rng.choice([70, 80, 90]))
            if y:
                add_road(f"Town {x}{y}", f"Town {x}{y - 1}", rng.choice([70, 80, 90]))
    towns = list(spots)

    def add_sites(kind, count, kmh):
        names = [f"{kind} {number + 1}" for number in range(count)]
        for name in names:
            spots[name] = (rng.uniform(0, 200), rng.uniform(0, 200))
            add_road(name, min(towns, key=lambda town: math.dist(spots[town], spots[name])), kmh)
        return names

    forests = add_sites("Forest", order_count // 2 + 1, 40)
    mills = add_sites("Mill", order_count // 20 + 4, 50)
    yards = add_sites("Yard", 8, 50)
    hauls = [
        (mill, wood, forest)
        for mill in mills
        for wood in ["sawlogs", "veneer", "pulpwood", "chips"]
        for forest in forests
        if math.dist(spots[mill], spots[forest]) < 140
    ]
    return roads, yards, hauls


def region(seed, orders, most_loads, days=None, trucks=(), turnaround=None, shrink=1, shift=840,
           loading=30, unloading=20):
    """Random orders and 8 yards, spread over 200 km unless the roads are shrunk."""
    rng = random.Random(seed)
    roads, yards, hauls = draw_map(rng, orders)
    week = {
        "shift_minutes": shift,
        "loading_minutes": loading,
        "unloading_minutes": unloading,
        "trailers": [
            {"name": "bunk", "carries": ["sawlogs", "veneer", "pulpwood"]},
            {"name": "chip van", "carries": ["chips"]},
            {"name": "combination", "carries": ["pulpwood", "chips"]},
        ],
        "yards": [
            {"name": name, "trailers": ["bunk", ["chip van", "combination"][at % 2]]}
            for at, name in enumerate(yards)
        ],
        "roads": [{**road, "km": round(road["km"] / shrink, 1)} for road in roads],
        "orders": [
            {"mill": mill, "wood": wood, "forest": forest, "loads": rng.randint(1, most_loads)}
            for mill, wood, forest in rng.sample(hauls, orders)
        ],
    }
    if days is not None:
        week["days"] = days
        for at, yard in enumerate(week["yards"]):
            yard["trucks"] = trucks[min(at, len(trucks) - 1)]
    if turnaround is not None:
        week["turnaround_minutes"] = turnaround
    return week


def district(seed):
    """200 orders within 20 km or so, and too few trucks, which are all at two of the yards."""
    return region(seed, 200, 30, days=1, trucks=[100, 100, 0], turnaround=15, shrink=10)


def two_yards(loads, days):
    """Short hauls of one load each, with one truck beside them and two more 20 km off."""
    roads = [("Near", "A", 1), ("Far", "A", 20), ("A", "B", 2)]
    roads += [("AB"[at % 2], f"F{at}", 1 + at % 7) for at in range(loads)]
    return {
        "days": days,
        "shift_minutes": 720,
        "loading_minutes": 15,
        "unloading_minutes": 10,
        "trailers": [{"name": "bunk", "carries": ["logs"]}],
        "yards": [
            {"name": "Near", "trailers": ["bunk"], "trucks": 1},
            {"name": "Far", "trailers": ["bunk"], "trucks": 2},
        ],
        "roads": [{"from": start, "to": end, "km": km, "kmh": 60} for start, end, km in roads],
        "orders": [
            {"mill": "BA"[at % 2], "wood": "logs", "forest": f"F{at}", "loads": 1}
            for at in range(loads)
        ],
    }


parser = argparse.ArgumentParser(description=__doc__)
kinds = parser.add_subparsers(required=True)


def add_kind(make, *required):
    kind = kinds.add_parser(make.__name__, help=make.__doc__, argument_default=argparse.SUPPRESS)
    kind.set_defaults(make=make)
    for option in required:
        kind.add_argument(option, type=int, required=True)
    return kind


add_kind(district, "--seed")
add_kind(two_yards, "--loads", "--days")
options = add_kind(region, "--orders", "--most-loads")
options.add_argument("--seed", type=int, default=1)
options.add_argument("--days", type=int)
options.add_argument("--trucks", type=int, nargs="+", help="for each yard, and the last for the rest")
options.add_argument("--shrink", type=int, help="divides each road's length")
for minutes in ["--turnaround", "--shift", "--loading", "--unloading"]:
    options.add_argument(minutes, type=int, metavar="MINUTES")

arguments = vars(parser.parse_args())
json.dump(arguments.pop("make")(**arguments), sys.stdout)
