{
  "days": 8,
  "shift_minutes": 600,
  "loading_minutes": 30,
  "unloading_minutes": 20,
  "trailers": [
    {"name": "bunk", "carries": ["sawlogs", "pulpwood"]},
    {"name": "chip van", "carries": ["chips"]}
  ],
  "yards": [
    {"name": "Westby", "trailers": ["bunk"], "trucks": 2},
    {"name": "Easton", "trailers": ["bunk", "chip van"], "trucks": 2}
  ],
  "roads": [
    {"from": "Westby", "to": "Easton", "km": 120, "kmh": 80},
    {"from": "Westby", "to": "Pine Ridge", "km": 10, "kmh": 40},
    {"from": "Westby", "to": "West Pulp", "km": 5, "kmh": 50},
    {"from": "Easton", "to": "Spruce Lake", "km": 20, "kmh": 40},
    {"from": "Easton", "to": "East Sawmill", "km": 2.5, "kmh": 50}
  ],
  "orders": [
    {"mill": "East Sawmill", "wood": "sawlogs", "forest": "Pine Ridge", "loads": 5},
    {"mill": "West Pulp", "wood": "pulpwood", "forest": "Spruce Lake", "loads": 4},
    {"mill": "West Pulp", "wood": "chips", "forest": "Spruce Lake", "loads": 2}
  ]
}
