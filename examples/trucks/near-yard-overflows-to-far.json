{
  "days": 1,
  "shift_minutes": 320,
  "loading_minutes": 30,
  "unloading_minutes": 20,
  "trailers": [
    {"name": "bunk", "carries": ["sawlogs", "pulpwood"]},
    {"name": "chip van", "carries": ["chips"]}
  ],
  "yards": [
    {"name": "Near", "trailers": ["bunk"], "trucks": 1},
    {"name": "Far", "trailers": ["bunk"], "trucks": 1}
  ],
  "roads": [
    {"from": "Near", "to": "Pine Ridge", "km": 20, "kmh": 60},
    {"from": "Near", "to": "Sawmill", "km": 10, "kmh": 60},
    {"from": "Near", "to": "Far", "km": 50, "kmh": 60}
  ],
  "orders": [
    {"mill": "Sawmill", "wood": "sawlogs", "forest": "Pine Ridge", "loads": 4}
  ]
}
