From Westby: 3 tours, 3 of 3 shifts

  Tour 1: 3 × bunk, 2 loads, 37.5 km empty (277.5 km as separate trips)
    0:00  Westby → Pine Ridge          10.0 km  (empty)
    0:45  Pine Ridge → East Sawmill   132.5 km  sawlogs
    2:53  East Sawmill → Spruce Lake   22.5 km  (empty)
    3:56  Spruce Lake → West Pulp     145.0 km  pulpwood
    6:22  West Pulp → Westby            5.0 km  (empty)
    6:28  home

  Truck 1, day 1: tour 1 at 0:00, home at 6:28
  Truck 1, day 2: tour 1 at 0:00, home at 6:28
  Truck 1, day 3: tour 1 at 0:00, home at 6:28

From Easton: 3 tours, 3 of 3 shifts

  Tour 2: 1 × bunk, 2 loads, 37.5 km empty (277.5 km as separate trips)
    0:00  Easton → Spruce Lake        20.0 km  (empty)
    1:00  Spruce Lake → West Pulp    145.0 km  pulpwood
    3:26  West Pulp → Pine Ridge      15.0 km  (empty)
    4:17  Pine Ridge → East Sawmill  132.5 km  sawlogs
    6:25  East Sawmill → Easton        2.5 km  (empty)
    6:28  home

  Tour 3: 2 × chip van, 1 load, 145.0 km empty
    0:00  Easton → Spruce Lake      20.0 km  (empty)
    1:00  Spruce Lake → West Pulp  145.0 km  chips
    3:26  West Pulp → Easton       125.0 km  (empty)
    5:02  home

  Truck 1, day 1: tour 2 at 0:00, home at 6:28
  Truck 1, day 2: tour 3 at 0:00, home at 5:02
  Truck 1, day 3: tour 3 at 0:00, home at 5:02

Mill          Wood      Ordered  Delivered
East Sawmill  sawlogs         4          4
West Pulp     chips           2          2
West Pulp     pulpwood        4          4

          Tours  Hours      Loaded       Empty
Old plan     10  47:56  1,400.0 km  1,400.0 km
New plan      6  35:56  1,400.0 km    440.0 km

The new plan saves 960.0 km of empty driving (68.6%).
No other choice of tours saves more.
