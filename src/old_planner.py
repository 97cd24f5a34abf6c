"""Answers the port in old_planner.stet by calling legacy/haulage.py."""
from decimal import Decimal

import haulage
from stet import Route


def road_times(roads, sites):
    times = haulage.road_times([(road.from_, road.to, road.km, road.kmh) for road in roads], sites)
    return {
        start: {end: Route(minutes, Decimal(km)) for end, (minutes, km) in routes.items()}
        for start, routes in times.items()
    }
