From Millside: 3 tours, 3 of 4 shifts

  Tour 1: 1 × bunk, 1 load, 75.0 km empty
    0:00  Millside → Pine Ridge  75.0 km  (empty)
    1:45  Pine Ridge → Millside  75.0 km  sawlogs
    3:20  Millside → Millside     0.0 km  (empty)
    3:20  home

  Tour 2: 2 × bunk, 1 load, 10.0 km empty
    0:00  Millside → Back Lot  10.0 km  (empty)
    0:40  Back Lot → Millside  10.0 km  pulpwood
    1:10  Millside → Millside   0.0 km  (empty)
    1:10  home

  Truck 1, day 1: tour 1 at 0:00, home at 3:20
  Truck 1, day 2: tour 2 at 0:00, home at 1:10
  Truck 2, day 1: tour 2 at 0:00, home at 1:10

Mill      Wood      Ordered  Delivered
Millside  pulpwood        2          2
Millside  sawlogs         1          1

          Tours  Hours   Loaded    Empty
Old plan      3   5:40  95.0 km  95.0 km
New plan      3   5:40  95.0 km  95.0 km

The new plan drives as far empty as the old one.
No other choice of tours saves more.
