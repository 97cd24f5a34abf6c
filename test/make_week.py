"""Prints a made-up week: python3 make_week.py SEED ORDERS MOST_LOADS [DAYS TRUCKS_PER_YARD [TURNAROUND]]"""
import json
import math
import random
import sys

seed, order_count, most_loads, *fleet = map(int, sys.argv[1:])
rng = random.Random(seed)
roads = []
spots = {}


def add_road(start, end, kmh):
    km = round(math.dist(spots[start], spots[end]) * rng.uniform(1.1, 1.4), 1)
    roads.append({"from": start, "to": end, "km": km, "kmh": kmh})


# Highways join a grid of towns 200 km across, and every site has a spur to its nearest town.
for x in range(6):
    for y in range(6):
        spots[f"Town {x}{y}"] = (x * 40 + rng.uniform(-12, 12), y * 40 + rng.uniform(-12, 12))
        if x:
            add_road(f"Town {x}{y}", f"Town {x - 1}{y}", rng.choice([70, 80, 90]))
        if y:
            add_road(f"Town {x}{y}", f"Town {x}{y - 1}", rng.choice([70, 80, 90]))
towns = list(spots)


def add_sites(kind, count, kmh):
    names = [f"{kind} {number + 1}" for number in range(count)]
    for name in names:
        spots[name] = (rng.uniform(0, 200), rng.uniform(0, 200))
        add_road(name, min(towns, key=lambda town: math.dist(spots[town], spots[name])), kmh)
    return names


forests = add_sites("Forest", order_count // 2 + 1, 40)
mills = add_sites("Mill", order_count // 20 + 4, 50)
yards = add_sites("Yard", 8, 50)
hauls = [
    (mill, wood, forest)
    for mill in mills
    for wood in ["sawlogs", "veneer", "pulpwood", "chips"]
    for forest in forests
    if math.dist(spots[mill], spots[forest]) < 140
]
days, trucks = ({"days": fleet[0]}, {"trucks": fleet[1]}) if fleet else ({}, {})
turnaround = {"turnaround_minutes": fleet[2]} if len(fleet) > 2 else {}
json.dump(
    {
        **days,
        "shift_minutes": 840,
        "loading_minutes": 30,
        "unloading_minutes": 20,
        **turnaround,
        "trailers": [
            {"name": "bunk", "carries": ["sawlogs", "veneer", "pulpwood"]},
            {"name": "chip van", "carries": ["chips"]},
            {"name": "combination", "carries": ["pulpwood", "chips"]},
        ],
        "yards": [
            {"name": name, "trailers": ["bunk", ["chip van", "combination"][at % 2]], **trucks}
            for at, name in enumerate(yards)
        ],
        "roads": roads,
        "orders": [
            {"mill": mill, "wood": wood, "forest": forest, "loads": rng.randint(1, most_loads)}
            for mill, wood, forest in rng.sample(hauls, order_count)
        ],
    },
    sys.stdout,
)
