{
  "days": 5,
  "shift_minutes": 600,
  "loading_minutes": 30,
  "unloading_minutes": 20,
  "turnaround_minutes": 20,
  "trailers": [
    {"name": "bunk", "carries": ["sawlogs", "pulpwood"]},
    {"name": "chip van", "carries": ["chips"]}
  ],
  "yards": [
    {"name": "Westby", "trailers": ["bunk", "chip van"], "trucks": 2}
  ],
  "roads": [
    {"from": "Westby", "to": "Pine Ridge", "km": 40, "kmh": 60},
    {"from": "Westby", "to": "West Pulp", "km": 10, "kmh": 60},
    {"from": "Westby", "to": "Cedar Flat", "km": 65, "kmh": 60}
  ],
  "orders": [
    {"mill": "West Pulp", "wood": "pulpwood", "forest": "Pine Ridge", "loads": 1},
    {"mill": "West Pulp", "wood": "chips", "forest": "Cedar Flat", "loads": 1}
  ]
}
