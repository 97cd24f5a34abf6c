From Westby: 1 tour, 1 of 1 shift

  Tour 1: 1 × bunk, 2 loads, 30.0 km empty (240.0 km as separate trips)
    0:00  Westby → Pine Ridge          10.0 km  (empty)
    0:40  Pine Ridge → East Sawmill   100.0 km  sawlogs
    2:40  East Sawmill → Spruce Lake   15.0 km  (empty)
    3:25  Spruce Lake → West Pulp     110.0 km  pulpwood
    5:35  West Pulp → Westby            5.0 km  (empty)
    5:40  home

  Truck 1, day 1: tour 1 at 0:00, home at 5:40

From Easton: 2 tours, 1 of 1 shift

  Tour 2: 2 × chip van, 1 load, 48.0 km empty
    0:00  Easton → Cedar Flat        40.0 km  (empty)
    1:10  Cedar Flat → East Sawmill  48.0 km  chips
    2:18  East Sawmill → Easton       8.0 km  (empty)
    2:26  home

  Truck 1, day 1: tour 2 at 0:00, tour 2 at 2:51, home at 5:17

Mill          Wood      Ordered  Delivered
East Sawmill  chips           2          2
East Sawmill  sawlogs         1          1
West Pulp     pulpwood        1          1

          Tours  Hours    Loaded     Empty
Old plan      4  14:02  306.0 km  336.0 km
New plan      3  10:32  306.0 km  126.0 km

The new plan saves 210.0 km of empty driving (62.5%).
No other choice of tours saves more.
