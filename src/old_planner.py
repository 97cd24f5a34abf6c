"""Answers the port in old_planner.stet by calling legacy/haulage.py.

Each function imports it, so that a module which can't be loaded is reported as the module's failure.
At the top of this file, it would stop the program from starting, with the exit code for bad input.
"""
from decimal import Decimal

from stet import Route, Truck


def road_times(roads, sites):
    import haulage

    times = haulage.road_times([(road.from_, road.to, road.km, road.kmh) for road in roads], sites)
    return {
        start: {end: Route(minutes, _distance(km)) for end, (minutes, km) in routes.items()}
        for start, routes in times.items()
    }


def out_and_back(week, times):
    import haulage

    woods = {trailer.name: trailer.carries for trailer in week.trailers}
    trucks = [(yard.name, trailer, woods[trailer]) for yard in week.yards for trailer in yard.trailers]
    hauls = [(order.wood, order.forest, order.mill) for order in week.orders]
    return [Truck(yard, trailer) for yard, trailer, _ in haulage.out_and_back(hauls, trucks, times)]


def _distance(km):
    """Returns a number that fits a Km. Any other would reach Stet as the least Km, with no error.

    Every road is a whole number of tenths, so rounding takes off no more than a float's error.
    """
    exact = Decimal(km)
    if not exact.is_finite() or abs(exact) >= 10**17:
        raise ValueError(f"{km} km isn't a distance")
    return round(exact, 1)
