From Depot: 3 tours

  2 × bunk, 3 loads, 22.0 km empty (396.0 km as separate trips)
    0:00  Depot → Alder Creek            4.0 km  (empty)
    0:34  Alder Creek → North Sawmill   80.0 km  sawlogs
    1:54  North Sawmill → Birch Hill     6.0 km  (empty)
    2:30  Birch Hill → East Pulp        90.0 km  pulpwood
    3:58  East Pulp → Cedar Flat         9.0 km  (empty)
    4:37  Cedar Flat → South Veneer    100.0 km  veneer
    6:12  South Veneer → Depot           3.0 km  (empty)
    6:15  home

  1 × bunk, 1 load, 88.0 km empty
    0:00  Depot → Alder Creek           4.0 km  (empty)
    0:34  Alder Creek → North Sawmill  80.0 km  sawlogs
    1:54  North Sawmill → Depot        84.0 km  (empty)
    2:58  home

Mill           Wood      Ordered  Delivered
East Pulp      pulpwood        2          2
North Sawmill  sawlogs         3          3
South Veneer   veneer          2          2

          Tours  Hours    Loaded     Empty
Old plan      7  24:56  620.0 km  880.0 km
New plan      3  15:28  620.0 km  132.0 km

The new plan saves 748.0 km of empty driving (85.0%).
No other choice of tours saves more.
