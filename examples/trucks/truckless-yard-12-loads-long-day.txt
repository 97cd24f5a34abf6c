From Near: 0 tours, 0 of 0 shifts

From Far: 4 tours, 1 of 1 shift

  Tour 1: 1 × bunk, 3 loads, 53.2 km empty (149.5 km as separate trips)
    0:00  Far → Spruce Lake           23.5 km  (empty)
    0:39  Spruce Lake → East Sawmill   9.9 km  sawlogs
    0:59  East Sawmill → Pine Ridge    2.3 km  (empty)
    1:17  Pine Ridge → North Sawmill   4.7 km  sawlogs
    1:32  North Sawmill → Pine Ridge   4.7 km  (empty)
    1:52  Pine Ridge → North Sawmill   4.7 km  sawlogs
    2:07  North Sawmill → Far         22.7 km  (empty)
    2:30  home

  Tour 2: 1 × bunk, 3 loads, 48.8 km empty (144.9 km as separate trips)
    0:00  Far → Pine Ridge            26.6 km  (empty)
    0:42  Pine Ridge → North Sawmill   4.7 km  sawlogs
    0:57  North Sawmill → Birch Hill   0.6 km  (empty)
    1:13  Birch Hill → East Sawmill    5.3 km  sawlogs
    1:29  East Sawmill → Fir Hollow    1.6 km  (empty)
    1:46  Fir Hollow → West Sawmill    6.1 km  sawlogs
    2:03  West Sawmill → Far          20.0 km  (empty)
    2:23  home

  Tour 3: 2 × bunk, 3 loads, 45.8 km empty (152.5 km as separate trips)
    0:00  Far → Spruce Lake           23.5 km  (empty)
    0:39  Spruce Lake → East Sawmill   9.9 km  sawlogs
    0:59  East Sawmill → Alder Creek   0.7 km  (empty)
    1:15  Alder Creek → East Sawmill   0.7 km  sawlogs
    1:26  East Sawmill → Fir Hollow    1.6 km  (empty)
    1:43  Fir Hollow → West Sawmill    6.1 km  sawlogs
    2:00  West Sawmill → Far          20.0 km  (empty)
    2:20  home

  Truck 1, day 1: tour 1 at 0:00, tour 2 at 2:30, tour 3 at 4:53, tour 3 at 7:13, home at 9:33

Mill           Wood     Ordered  Delivered
East Sawmill   sawlogs        6          6
North Sawmill  sawlogs        3          3
West Sawmill   sawlogs        3          3

          Tours  Hours   Loaded     Empty
Old plan     12   8:13  68.8 km  112.0 km
New plan      4   9:33  68.8 km  193.6 km

The new plan drives 81.6 km farther empty than the old one, which ignores the trucks.
No other choice of tours saves more.
