From Millside: 4 tours, 2 of 2 shifts

  Tour 1: 1 × bunk, 1 load, 225.0 km empty
    0:00  Millside → Birch     225.0 km  (empty)
    4:15  Birch → Millside     225.0 km  pulpwood
    8:20  Millside → Millside    0.0 km  (empty)
    8:20  home

  Tour 2: 3 × bunk, 1 load, 55.0 km empty
    0:00  Millside → Alder     55.0 km  (empty)
    1:25  Alder → Millside     55.0 km  sawlogs
    2:40  Millside → Millside   0.0 km  (empty)
    2:40  home

  Truck 1, day 1: tour 2 at 0:00, tour 2 at 2:55, tour 2 at 5:50, home at 8:30
  Truck 1, day 2: tour 1 at 0:00, home at 8:20

Mill      Wood      Ordered  Delivered
Millside  pulpwood        1          1
Millside  sawlogs         3          3

          Tours  Hours    Loaded     Empty
Old plan      4  16:20  390.0 km  390.0 km
New plan      4  16:20  390.0 km  390.0 km

The new plan drives as far empty as the old one.
No other choice of tours saves more.
