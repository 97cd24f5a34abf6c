{
  "days": 1,
  "shift_minutes": 720,
  "loading_minutes": 30,
  "unloading_minutes": 20,
  "turnaround_minutes": 25,
  "trailers": [
    {"name": "bunk", "carries": ["sawlogs", "pulpwood"]},
    {"name": "chip van", "carries": ["chips"]}
  ],
  "yards": [
    {"name": "Westby", "trailers": ["bunk"], "trucks": 1},
    {"name": "Easton", "trailers": ["chip van"], "trucks": 1}
  ],
  "roads": [
    {"from": "Westby", "to": "Pine Ridge", "km": 10, "kmh": 60},
    {"from": "Pine Ridge", "to": "East Sawmill", "km": 100, "kmh": 60},
    {"from": "East Sawmill", "to": "Spruce Lake", "km": 15, "kmh": 60},
    {"from": "Spruce Lake", "to": "West Pulp", "km": 110, "kmh": 60},
    {"from": "West Pulp", "to": "Westby", "km": 5, "kmh": 60},
    {"from": "Easton", "to": "East Sawmill", "km": 8, "kmh": 60},
    {"from": "Easton", "to": "Cedar Flat", "km": 40, "kmh": 60}
  ],
  "orders": [
    {"mill": "East Sawmill", "wood": "sawlogs", "forest": "Pine Ridge", "loads": 1},
    {"mill": "West Pulp", "wood": "pulpwood", "forest": "Spruce Lake", "loads": 1},
    {"mill": "East Sawmill", "wood": "chips", "forest": "Cedar Flat", "loads": 2}
  ]
}
