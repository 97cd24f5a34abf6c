From Near: 2 tours, 1 of 1 shift

  Tour 1: 2 × bunk, 1 load, 30.0 km empty
    0:00  Near → Pine Ridge     20.0 km  (empty)
    0:50  Pine Ridge → Sawmill  30.0 km  sawlogs
    1:40  Sawmill → Near        10.0 km  (empty)
    1:50  home

  Truck 1, day 1: tour 1 at 0:00, tour 1 at 1:50, home at 3:40

From Far: 1 tour, 1 of 1 shift

  Tour 2: 1 × bunk, 2 loads, 160.0 km empty (260.0 km as separate trips)
    0:00  Far → Pine Ridge      70.0 km  (empty)
    1:40  Pine Ridge → Sawmill  30.0 km  sawlogs
    2:30  Sawmill → Pine Ridge  30.0 km  (empty)
    3:30  Pine Ridge → Sawmill  30.0 km  sawlogs
    4:20  Sawmill → Far         60.0 km  (empty)
    5:20  home

  Truck 1, day 1: tour 2 at 0:00, home at 5:20

Mill     Wood     Ordered  Delivered
Sawmill  sawlogs        4          4

          Tours  Hours    Loaded     Empty
Old plan      4   7:20  120.0 km  120.0 km
New plan      3   9:00  120.0 km  220.0 km

The new plan drives 100.0 km farther empty than the old one, which ignores the trucks.
No other choice of tours saves more.
