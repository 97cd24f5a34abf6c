From Highway: 0 tours

From Camp: 1 tour

  1 × self-loader, 3 loads, 190.0 km empty (210.0 km as separate trips)
    0:00  Camp → Pine Ridge           5.0 km  (empty)
    0:50  Pine Ridge → East Sawmill  60.0 km  sawlogs
    2:10  East Sawmill → Pine Ridge  60.0 km  (empty)
    3:40  Pine Ridge → East Sawmill  60.0 km  sawlogs
    5:00  East Sawmill → Pine Ridge  60.0 km  (empty)
    6:30  Pine Ridge → East Sawmill  60.0 km  sawlogs
    7:50  East Sawmill → Camp        65.0 km  (empty)
    9:10  home

Mill          Wood     Ordered  Delivered
East Sawmill  sawlogs        3          3

          Tours  Hours    Loaded     Empty
Old plan      3   9:42  180.0 km  300.0 km
New plan      1   9:10  180.0 km  190.0 km

The new plan saves 110.0 km of empty driving (36.7%).
No other choice of tours saves more.
