From Westby: 2 tours, 1 of 10 shifts

  Tour 1: 1 × chip van, 1 load, 75.0 km empty
    0:00  Westby → Cedar Flat     65.0 km  (empty)
    1:35  Cedar Flat → West Pulp  75.0 km  chips
    3:10  West Pulp → Westby      10.0 km  (empty)
    3:20  home

  Tour 2: 1 × bunk, 1 load, 50.0 km empty
    0:00  Westby → Pine Ridge     40.0 km  (empty)
    1:10  Pine Ridge → West Pulp  50.0 km  pulpwood
    2:20  West Pulp → Westby      10.0 km  (empty)
    2:30  home

  Truck 1, day 1: tour 1 at 0:00, tour 2 at 3:40, home at 6:10

Mill       Wood      Ordered  Delivered
West Pulp  chips           1          1
West Pulp  pulpwood        1          1

          Tours  Hours    Loaded     Empty
Old plan      2   5:50  125.0 km  125.0 km
New plan      2   5:50  125.0 km  125.0 km

The new plan drives as far empty as the old one.
No other choice of tours saves more.
