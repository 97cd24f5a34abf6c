From Near: 0 tours, 0 of 0 shifts

From Far: 1 tour, 1 of 2 shifts

  Tour 1: 1 × bunk, 2 loads, 160.0 km empty (260.0 km as separate trips)
    0:00  Far → Pine Ridge      70.0 km  (empty)
    1:40  Pine Ridge → Sawmill  30.0 km  sawlogs
    2:30  Sawmill → Pine Ridge  30.0 km  (empty)
    3:30  Pine Ridge → Sawmill  30.0 km  sawlogs
    4:20  Sawmill → Far         60.0 km  (empty)
    5:20  home

  Truck 1, day 1: tour 1 at 0:00, home at 5:20

Mill     Wood     Ordered  Delivered
Sawmill  sawlogs        2          2

          Tours  Hours   Loaded     Empty
Old plan      2   3:40  60.0 km   60.0 km
New plan      1   5:20  60.0 km  160.0 km

The new plan drives 100.0 km farther empty than the old one, which ignores the trucks.
No other choice of tours saves more.
