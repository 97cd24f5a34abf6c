From Easton: 7 tours

  4 × bunk, 2 loads, 37.5 km empty (277.5 km as separate trips)
    0:00  Easton → Spruce Lake        20.0 km  (empty)
    1:00  Spruce Lake → West Pulp    145.0 km  pulpwood
    3:26  West Pulp → Pine Ridge      15.0 km  (empty)
    4:17  Pine Ridge → East Sawmill  132.5 km  sawlogs
    6:25  East Sawmill → Easton        2.5 km  (empty)
    6:28  home

  1 × bunk, 1 load, 132.5 km empty
    0:00  Easton → Pine Ridge        130.0 km  (empty)
    2:15  Pine Ridge → East Sawmill  132.5 km  sawlogs
    4:23  East Sawmill → Easton        2.5 km  (empty)
    4:26  home

  2 × chip van, 1 load, 145.0 km empty
    0:00  Easton → Spruce Lake      20.0 km  (empty)
    1:00  Spruce Lake → West Pulp  145.0 km  chips
    3:26  West Pulp → Easton       125.0 km  (empty)
    5:02  home

From Westby: 0 tours

Mill          Wood      Ordered  Delivered
East Sawmill  sawlogs         5          5
West Pulp     chips           2          2
West Pulp     pulpwood        4          4

          Tours  Hours      Loaded       Empty
Old plan     11  52:22  1,532.5 km  1,532.5 km
New plan      7  40:22  1,532.5 km    572.5 km

The new plan saves 960.0 km of empty driving (62.6%).
No other choice of tours saves more.
