{
  "days": 1,
  "shift_minutes": 600,
  "loading_minutes": 30,
  "unloading_minutes": 20,
  "trailers": [
    {"name": "bunk", "carries": ["sawlogs", "pulpwood"]},
    {"name": "chip van", "carries": ["chips"]}
  ],
  "yards": [
    {"name": "Millside", "trailers": ["bunk"], "trucks": 2}
  ],
  "roads": [
    {"from": "Millside", "to": "Alder", "km": 125, "kmh": 60},
    {"from": "Millside", "to": "Birch", "km": 95, "kmh": 60},
    {"from": "Millside", "to": "Cedar", "km": 92, "kmh": 60},
    {"from": "Millside", "to": "Dogwood", "km": 65, "kmh": 60},
    {"from": "Millside", "to": "Elm", "km": 35, "kmh": 60}
  ],
  "orders": [
    {"mill": "Millside", "wood": "sawlogs", "forest": "Alder", "loads": 1},
    {"mill": "Millside", "wood": "sawlogs", "forest": "Birch", "loads": 1},
    {"mill": "Millside", "wood": "sawlogs", "forest": "Cedar", "loads": 1},
    {"mill": "Millside", "wood": "sawlogs", "forest": "Dogwood", "loads": 1},
    {"mill": "Millside", "wood": "sawlogs", "forest": "Elm", "loads": 2}
  ]
}
