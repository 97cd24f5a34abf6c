{
  "days": 2,
  "shift_minutes": 600,
  "loading_minutes": 30,
  "unloading_minutes": 20,
  "trailers": [
    {"name": "bunk", "carries": ["sawlogs", "pulpwood"]},
    {"name": "chip van", "carries": ["chips"]}
  ],
  "yards": [
    {"name": "Millside", "trailers": ["bunk"], "trucks": 1}
  ],
  "roads": [
    {"from": "Millside", "to": "Alder", "km": 155, "kmh": 60}
  ],
  "orders": [
    {"mill": "Millside", "wood": "sawlogs", "forest": "Alder", "loads": 3}
  ]
}
