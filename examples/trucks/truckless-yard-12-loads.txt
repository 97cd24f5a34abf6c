From Near: 0 tours, 0 of 0 shifts

From Far: 4 tours, 1 of 1 shift

  Tour 1: 1 × bunk, 3 loads, 61.0 km empty (153.0 km as separate trips)
    0:00  Far → Birch Hill           28.0 km  (empty)
    0:43  Birch Hill → West Sawmill   5.0 km  sawlogs
    0:58  West Sawmill → Birch Hill   5.0 km  (empty)
    1:18  Birch Hill → West Sawmill   5.0 km  sawlogs
    1:33  West Sawmill → Birch Hill   5.0 km  (empty)
    1:53  Birch Hill → West Sawmill   5.0 km  sawlogs
    2:08  West Sawmill → Far         23.0 km  (empty)
    2:31  home

  Tour 2: 2 × bunk, 3 loads, 55.1 km empty (163.6 km as separate trips)
    0:00  Far → Spruce Lake            28.1 km  (empty)
    0:44  Spruce Lake → East Sawmill    4.4 km  sawlogs
    0:59  East Sawmill → Fir Hollow     3.0 km  (empty)
    1:17  Fir Hollow → North Sawmill    4.0 km  sawlogs
    1:31  North Sawmill → Alder Creek   1.0 km  (empty)
    1:47  Alder Creek → West Sawmill    4.3 km  sawlogs
    2:02  West Sawmill → Far           23.0 km  (empty)
    2:25  home

  Tour 3: 1 × bunk, 3 loads, 55.0 km empty (164.8 km as separate trips)
    0:00  Far → Spruce Lake            28.1 km  (empty)
    0:44  Spruce Lake → East Sawmill    4.4 km  sawlogs
    0:59  East Sawmill → Pine Ridge     2.9 km  (empty)
    1:17  Pine Ridge → North Sawmill    2.5 km  sawlogs
    1:30  North Sawmill → Alder Creek   1.0 km  (empty)
    1:46  Alder Creek → West Sawmill    4.3 km  sawlogs
    2:01  West Sawmill → Far           23.0 km  (empty)
    2:24  home

  Truck 1, day 1: tour 1 at 0:00, tour 2 at 2:31, tour 2 at 4:56, tour 3 at 7:21, home at 9:45

Mill           Wood     Ordered  Delivered
East Sawmill   sawlogs        3          3
North Sawmill  sawlogs        3          3
West Sawmill   sawlogs        6          6

          Tours  Hours   Loaded     Empty
Old plan     12   8:08  51.6 km  126.8 km
New plan      4   9:45  51.6 km  226.2 km

The new plan drives 99.4 km farther empty than the old one, which ignores the trucks.
No other choice of tours saves more.
