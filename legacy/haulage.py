"""The old haulage planner. It knows nothing of Stet, and uses only Python's own library."""
import heapq
import math
from collections import defaultdict


def road_times(roads, sites):
    """Returns times[start][end] = (minutes, km) for the quickest route between each two sites.

    A road is (one end, other end, km, km/h), and can be driven both ways. Of two routes that are
    equally quick, the shorter is taken. Sites that no route joins are left out.
    """
    neighbors = defaultdict(list)
    for one_end, other_end, km, kmh in roads:
        seconds = math.ceil(km * 3600 / kmh)
        neighbors[one_end].append((other_end, seconds, km))
        neighbors[other_end].append((one_end, seconds, km))

    times = {}
    for start in sites:
        routes = _quickest_routes(neighbors, start)
        times[start] = {end: routes[end] for end in sites if end in routes}
    return times


def out_and_back(hauls, trucks, times):
    """Returns the truck that takes each haul's loads, one load to a trip.

    A haul is (wood, forest, mill), and a truck is (yard, trailer, kinds of wood). A trip goes from
    the yard to the forest, the mill and back, and the truck with the quickest trip gets it.
    """
    plan = []
    for wood, forest, mill in hauls:
        able = [truck for truck in trucks if wood in truck[2] and forest in times[truck[0]]]
        if not able or mill not in times[forest]:
            raise ValueError(f"no truck can take {wood} from {forest} to {mill}")
        plan.append(min(able, key=lambda truck: times[truck[0]][forest][0] + times[mill][truck[0]][0]))
    return plan


def _quickest_routes(neighbors, start):
    """Dijkstra's algorithm. Only a whole route is rounded up to minutes, so short roads add no slack."""
    routes = {}
    queue = [(0, 0, start)]
    while queue:
        seconds, km, place = heapq.heappop(queue)
        if place in routes:
            continue
        routes[place] = (math.ceil(seconds / 60), km)
        for neighbor, road_seconds, road_km in neighbors[place]:
            if neighbor not in routes:
                heapq.heappush(queue, (seconds + road_seconds, km + road_km, neighbor))
    return routes
