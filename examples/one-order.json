{
  "shift_minutes": 600,
  "loading_minutes": 30,
  "unloading_minutes": 20,
  "trailers": [
    {"name": "bunk", "carries": ["sawlogs"]},
    {"name": "self-loader", "carries": ["sawlogs"]}
  ],
  "yards": [
    {"name": "Highway", "trailers": ["bunk"]},
    {"name": "Camp", "trailers": ["self-loader", "bunk"]}
  ],
  "roads": [
    {"from": "Pine Ridge", "to": "East Sawmill", "km": 60, "kmh": 60},
    {"from": "Highway", "to": "East Sawmill", "km": 20, "kmh": 100},
    {"from": "Camp", "to": "Pine Ridge", "km": 5, "kmh": 15}
  ],
  "orders": [
    {"wood": "sawlogs", "forest": "Pine Ridge", "mill": "East Sawmill", "loads": 3}
  ]
}
