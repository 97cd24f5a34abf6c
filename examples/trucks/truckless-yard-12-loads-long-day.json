{
  "days": 1,
  "shift_minutes": 840,
  "loading_minutes": 15,
  "unloading_minutes": 10,
  "trailers": [
    {"name": "bunk", "carries": ["sawlogs"]}
  ],
  "yards": [
    {"name": "Near", "trailers": ["bunk"], "trucks": 0},
    {"name": "Far", "trailers": ["bunk"], "trucks": 1}
  ],
  "roads": [
    {"from": "Near", "to": "East Sawmill", "km": 1, "kmh": 60},
    {"from": "Far", "to": "West Sawmill", "km": 20, "kmh": 60},
    {"from": "Pine Ridge", "to": "East Sawmill", "km": 2.3, "kmh": 60},
    {"from": "Pine Ridge", "to": "West Sawmill", "km": 6.6, "kmh": 60},
    {"from": "Pine Ridge", "to": "North Sawmill", "km": 4.7, "kmh": 60},
    {"from": "Spruce Lake", "to": "East Sawmill", "km": 9.9, "kmh": 60},
    {"from": "Spruce Lake", "to": "West Sawmill", "km": 3.5, "kmh": 60},
    {"from": "Spruce Lake", "to": "North Sawmill", "km": 5.3, "kmh": 60},
    {"from": "Alder Creek", "to": "East Sawmill", "km": 0.7, "kmh": 60},
    {"from": "Alder Creek", "to": "West Sawmill", "km": 8.4, "kmh": 60},
    {"from": "Alder Creek", "to": "North Sawmill", "km": 6.2, "kmh": 60},
    {"from": "Birch Hill", "to": "East Sawmill", "km": 5.3, "kmh": 60},
    {"from": "Birch Hill", "to": "West Sawmill", "km": 2.1, "kmh": 60},
    {"from": "Birch Hill", "to": "North Sawmill", "km": 0.6, "kmh": 60},
    {"from": "Fir Hollow", "to": "East Sawmill", "km": 1.6, "kmh": 60},
    {"from": "Fir Hollow", "to": "West Sawmill", "km": 6.1, "kmh": 60},
    {"from": "Fir Hollow", "to": "North Sawmill", "km": 4.7, "kmh": 60}
  ],
  "orders": [
    {"mill": "North Sawmill", "wood": "sawlogs", "forest": "Pine Ridge", "loads": 3},
    {"mill": "East Sawmill", "wood": "sawlogs", "forest": "Spruce Lake", "loads": 3},
    {"mill": "East Sawmill", "wood": "sawlogs", "forest": "Alder Creek", "loads": 2},
    {"mill": "East Sawmill", "wood": "sawlogs", "forest": "Birch Hill", "loads": 1},
    {"mill": "West Sawmill", "wood": "sawlogs", "forest": "Fir Hollow", "loads": 3}
  ]
}
