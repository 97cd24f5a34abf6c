From Millside: 6 tours, 2 of 2 shifts

  Tour 1: 1 × bunk, 1 load, 125.0 km empty
    0:00  Millside → Alder     125.0 km  (empty)
    2:35  Alder → Millside     125.0 km  sawlogs
    5:00  Millside → Millside    0.0 km  (empty)
    5:00  home

  Tour 2: 1 × bunk, 1 load, 95.0 km empty
    0:00  Millside → Birch     95.0 km  (empty)
    2:05  Birch → Millside     95.0 km  sawlogs
    4:00  Millside → Millside   0.0 km  (empty)
    4:00  home

  Tour 3: 1 × bunk, 1 load, 92.0 km empty
    0:00  Millside → Cedar     92.0 km  (empty)
    2:02  Cedar → Millside     92.0 km  sawlogs
    3:54  Millside → Millside   0.0 km  (empty)
    3:54  home

  Tour 4: 1 × bunk, 1 load, 65.0 km empty
    0:00  Millside → Dogwood   65.0 km  (empty)
    1:35  Dogwood → Millside   65.0 km  sawlogs
    3:00  Millside → Millside   0.0 km  (empty)
    3:00  home

  Tour 5: 2 × bunk, 1 load, 35.0 km empty
    0:00  Millside → Elm       35.0 km  (empty)
    1:05  Elm → Millside       35.0 km  sawlogs
    2:00  Millside → Millside   0.0 km  (empty)
    2:00  home

  Truck 1, day 1: tour 1 at 0:00, tour 4 at 5:00, tour 5 at 8:00, home at 10:00
  Truck 2, day 1: tour 2 at 0:00, tour 3 at 4:00, tour 5 at 7:54, home at 9:54

Mill      Wood     Ordered  Delivered
Millside  sawlogs        6          6

          Tours  Hours    Loaded     Empty
Old plan      6  19:54  447.0 km  447.0 km
New plan      6  19:54  447.0 km  447.0 km

The new plan drives as far empty as the old one.
No other choice of tours saves more.
