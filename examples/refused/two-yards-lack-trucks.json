{
  "days": 2,
  "shift_minutes": 300,
  "loading_minutes": 30,
  "unloading_minutes": 20,
  "trailers": [
    {"name": "bunk", "carries": ["sawlogs", "pulpwood", "veneer"]},
    {"name": "chip van", "carries": ["chips"]}
  ],
  "yards": [
    {"name": "Westby", "trailers": ["bunk"], "trucks": 1},
    {"name": "Easton", "trailers": ["chip van"], "trucks": 0}
  ],
  "roads": [
    {"from": "Westby", "to": "Pine Ridge", "km": 80, "kmh": 60},
    {"from": "Westby", "to": "Easton", "km": 30, "kmh": 60},
    {"from": "Easton", "to": "Spruce Lake", "km": 70, "kmh": 60}
  ],
  "orders": [
    {"wood": "sawlogs", "forest": "Pine Ridge", "mill": "Westby", "loads": 5},
    {"wood": "chips", "forest": "Spruce Lake", "mill": "Easton", "loads": 2}
  ]
}
