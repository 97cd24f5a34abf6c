From Near: 1 tour, 1 of 1 shift

  Tour 1: 1 × chip van, 1 load, 342.0 km empty
     0:00  Near → Cedar Flat          341.0 km  (empty)
     5:56  Cedar Flat → East Sawmill  340.0 km  chips
    11:46  East Sawmill → Near          1.0 km  (empty)
    11:47  home

  Truck 1, day 1: tour 1 at 0:00, home at 11:47

From Far: 4 tours, 1 of 1 shift

  Tour 2: 1 × bunk, 3 loads, 55.6 km empty (135.6 km as separate trips)
    0:00  Far → Alder Creek           25.2 km  (empty)
    0:41  Alder Creek → West Sawmill   5.2 km  sawlogs
    0:57  West Sawmill → Alder Creek   5.2 km  (empty)
    1:18  Alder Creek → West Sawmill   5.2 km  sawlogs
    1:34  West Sawmill → Alder Creek   5.2 km  (empty)
    1:55  Alder Creek → West Sawmill   5.2 km  sawlogs
    2:11  West Sawmill → Far          20.0 km  (empty)
    2:31  home

  Tour 3: 2 × bunk, 3 loads, 51.5 km empty (145.9 km as separate trips)
    0:00  Far → Pine Ridge             26.5 km  (empty)
    0:42  Pine Ridge → North Sawmill    8.7 km  sawlogs
    1:01  North Sawmill → Birch Hill    1.6 km  (empty)
    1:18  Birch Hill → North Sawmill    1.6 km  sawlogs
    1:30  North Sawmill → Spruce Lake   3.4 km  (empty)
    1:49  Spruce Lake → West Sawmill    6.0 km  sawlogs
    2:05  West Sawmill → Far           20.0 km  (empty)
    2:25  home

  Tour 4: 1 × bunk, 3 loads, 51.8 km empty (142.3 km as separate trips)
    0:00  Far → Pine Ridge            26.5 km  (empty)
    0:42  Pine Ridge → North Sawmill   8.7 km  sawlogs
    1:01  North Sawmill → Birch Hill   1.6 km  (empty)
    1:18  Birch Hill → North Sawmill   1.6 km  sawlogs
    1:30  North Sawmill → Fir Hollow   3.7 km  (empty)
    1:49  Fir Hollow → West Sawmill    2.4 km  sawlogs
    2:02  West Sawmill → Far          20.0 km  (empty)
    2:22  home

  Truck 1, day 1: tour 2 at 0:00, tour 3 at 2:31, tour 3 at 4:56, tour 4 at 7:21, home at 9:43

Mill           Wood     Ordered  Delivered
East Sawmill   chips          1          1
North Sawmill  sawlogs        6          6
West Sawmill   sawlogs        6          6

          Tours  Hours    Loaded     Empty
Old plan     13  20:28  400.9 km  487.7 km
New plan      5  21:30  400.9 km  552.4 km

The new plan drives 64.7 km farther empty than the old one, which ignores the trucks.
No other choice of tours saves more.
