From Easton Yard: 2 tours

  2 × chip van, 1 load, 145.2 km empty
    0:00  Easton Yard → Spruce Lake   20.1 km  (empty)
    1:01  Spruce Lake → West Pulp    145.0 km  chips
    3:27  West Pulp → Easton Yard    125.1 km  (empty)
    5:04  home

From Westby: 5 tours

  4 × bunk, 2 loads, 37.5 km empty (277.5 km as separate trips)
    0:00  Westby → Pine Ridge          10.0 km  (empty)
    0:45  Pine Ridge → East Sawmill   132.5 km  sawlogs
    2:53  East Sawmill → Spruce Lake   22.5 km  (empty)
    3:56  Spruce Lake → West Pulp     145.0 km  pulpwood
    6:22  West Pulp → Westby            5.0 km  (empty)
    6:28  home

  1 × bunk, 1 load, 132.5 km empty
    0:00  Westby → Pine Ridge         10.0 km  (empty)
    0:45  Pine Ridge → East Sawmill  132.5 km  sawlogs
    2:53  East Sawmill → Westby      122.5 km  (empty)
    4:26  home

Mill          Wood      Ordered  Delivered
East Sawmill  sawlogs         5          5
West Pulp     chips           2          2
West Pulp     pulpwood        4          4

          Tours  Hours      Loaded       Empty
Old plan     11  52:26  1,532.5 km  1,532.9 km
New plan      7  40:26  1,532.5 km    572.9 km

The new plan saves 960.0 km of empty driving (62.6%).
No other choice of tours saves more.
