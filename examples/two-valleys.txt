From Westby: 9 tours

  5 × bunk, 1 load, 132.5 km empty
    0:00  Westby → Pine Ridge         10.0 km  (empty)
    0:45  Pine Ridge → East Sawmill  132.5 km  sawlogs
    2:53  East Sawmill → Westby      122.5 km  (empty)
    4:26  home

  4 × bunk, 1 load, 145.0 km empty
    0:00  Westby → Spruce Lake     140.0 km  (empty)
    2:30  Spruce Lake → West Pulp  145.0 km  pulpwood
    4:56  West Pulp → Westby         5.0 km  (empty)
    5:02  home

From Easton: 2 tours

  2 × chip van, 1 load, 145.0 km empty
    0:00  Easton → Spruce Lake      20.0 km  (empty)
    1:00  Spruce Lake → West Pulp  145.0 km  chips
    3:26  West Pulp → Easton       125.0 km  (empty)
    5:02  home

Mill          Wood      Ordered  Delivered
East Sawmill  sawlogs         5          5
West Pulp     chips           2          2
West Pulp     pulpwood        4          4

          Tours  Hours      Loaded       Empty
Old plan     11  52:22  1,532.5 km  1,532.5 km
New plan     11  52:22  1,532.5 km  1,532.5 km

The new plan drives as far empty as the old one.
