{
  "shift_minutes": 660,
  "loading_minutes": 30,
  "unloading_minutes": 20,
  "trailers": [
    {"name": "bunk", "carries": ["sawlogs", "pulpwood", "veneer"]}
  ],
  "yards": [
    {"name": "Depot", "trailers": ["bunk"]}
  ],
  "roads": [
    {"from": "Depot", "to": "Alder Creek", "km": 4, "kmh": 60},
    {"from": "Alder Creek", "to": "North Sawmill", "km": 80, "kmh": 80},
    {"from": "North Sawmill", "to": "Birch Hill", "km": 6, "kmh": 60},
    {"from": "Birch Hill", "to": "East Pulp", "km": 90, "kmh": 80},
    {"from": "East Pulp", "to": "Cedar Flat", "km": 9, "kmh": 60},
    {"from": "Cedar Flat", "to": "South Veneer", "km": 100, "kmh": 80},
    {"from": "South Veneer", "to": "Depot", "km": 3, "kmh": 60}
  ],
  "orders": [
    {"wood": "sawlogs", "forest": "Alder Creek", "mill": "North Sawmill", "loads": 3},
    {"wood": "pulpwood", "forest": "Birch Hill", "mill": "East Pulp", "loads": 2},
    {"wood": "veneer", "forest": "Cedar Flat", "mill": "South Veneer", "loads": 2},
    {"wood": "chips", "forest": "Birch Hill", "mill": "East Pulp", "loads": 0}
  ]
}
