{
  "shift_minutes": 780,
  "loading_minutes": 35,
  "unloading_minutes": 25,
  "trailers": [
    {"name": "long-log", "carries": ["sawlogs", "peelers"]},
    {"name": "hayrack", "carries": ["sawlogs", "pulpwood"]}
  ],
  "yards": [
    {"name": "Quesnel", "trailers": ["long-log", "hayrack"]},
    {"name": "Williams Lake", "trailers": ["long-log"]},
    {"name": "Prince George", "trailers": ["hayrack"]}
  ],
  "roads": [
    {"from": "Prince George", "to": "Hixon", "km": 60, "kmh": 85},
    {"from": "Hixon", "to": "Quesnel", "km": 61, "kmh": 85},
    {"from": "Quesnel", "to": "McLeese Lake", "km": 75, "kmh": 85},
    {"from": "McLeese Lake", "to": "Williams Lake", "km": 45, "kmh": 80},
    {"from": "Prince George", "to": "Blackwater", "km": 72.5, "kmh": 50},
    {"from": "Blackwater", "to": "Quesnel", "km": 68, "kmh": 50},
    {"from": "Quesnel", "to": "Nazko", "km": 98, "kmh": 65},
    {"from": "Hixon", "to": "Naver Creek", "km": 18.5, "kmh": 35},
    {"from": "McLeese Lake", "to": "Beaver Valley", "km": 36, "kmh": 45},
    {"from": "Williams Lake", "to": "Horsefly", "km": 66, "kmh": 60},
    {"from": "Beaver Valley", "to": "Horsefly", "km": 48, "kmh": 40},
    {"from": "Prince George", "to": "Nechako Pulp", "km": 6, "kmh": 40},
    {"from": "Quesnel", "to": "Two Mile Sawmill", "km": 3.5, "kmh": 40},
    {"from": "Williams Lake", "to": "Lakeside Plywood", "km": 2, "kmh": 40}
  ],
  "orders": [
    {"mill": "Nechako Pulp", "wood": "pulpwood", "forest": "Beaver Valley", "loads": 9},
    {"mill": "Nechako Pulp", "wood": "pulpwood", "forest": "Nazko", "loads": 6},
    {"mill": "Two Mile Sawmill", "wood": "sawlogs", "forest": "Blackwater", "loads": 14},
    {"mill": "Two Mile Sawmill", "wood": "sawlogs", "forest": "Horsefly", "loads": 11},
    {"mill": "Two Mile Sawmill", "wood": "sawlogs", "forest": "Naver Creek", "loads": 8},
    {"mill": "Lakeside Plywood", "wood": "peelers", "forest": "Naver Creek", "loads": 7},
    {"mill": "Lakeside Plywood", "wood": "peelers", "forest": "Beaver Valley", "loads": 10}
  ]
}
