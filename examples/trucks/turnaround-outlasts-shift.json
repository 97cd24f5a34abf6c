{
  "days": 2,
  "shift_minutes": 200,
  "loading_minutes": 30,
  "unloading_minutes": 20,
  "turnaround_minutes": 600,
  "trailers": [
    {"name": "bunk", "carries": ["sawlogs", "pulpwood", "veneer"]}
  ],
  "yards": [
    {"name": "Millside", "trailers": ["bunk"], "trucks": 2}
  ],
  "roads": [
    {"from": "Millside", "to": "Pine Ridge", "km": 75, "kmh": 60},
    {"from": "Millside", "to": "Back Lot", "km": 10, "kmh": 60}
  ],
  "orders": [
    {"wood": "sawlogs", "forest": "Pine Ridge", "mill": "Millside", "loads": 1},
    {"wood": "pulpwood", "forest": "Back Lot", "mill": "Millside", "loads": 2}
  ]
}
