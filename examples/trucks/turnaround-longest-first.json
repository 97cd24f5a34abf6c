{
  "days": 2,
  "shift_minutes": 600,
  "loading_minutes": 30,
  "unloading_minutes": 20,
  "turnaround_minutes": 15,
  "trailers": [
    {"name": "bunk", "carries": ["sawlogs", "pulpwood"]},
    {"name": "chip van", "carries": ["chips"]}
  ],
  "yards": [
    {"name": "Millside", "trailers": ["bunk"], "trucks": 1}
  ],
  "roads": [
    {"from": "Millside", "to": "Alder", "km": 55, "kmh": 60},
    {"from": "Millside", "to": "Birch", "km": 225, "kmh": 60}
  ],
  "orders": [
    {"mill": "Millside", "wood": "sawlogs", "forest": "Alder", "loads": 3},
    {"mill": "Millside", "wood": "pulpwood", "forest": "Birch", "loads": 1}
  ]
}
