{
  "days": 1,
  "shift_minutes": 720,
  "loading_minutes": 15,
  "unloading_minutes": 10,
  "trailers": [
    {"name": "bunk", "carries": ["sawlogs"]}
  ],
  "yards": [
    {"name": "Near", "trailers": ["bunk"], "trucks": 0},
    {"name": "Far", "trailers": ["bunk"], "trucks": 1}
  ],
  "roads": [
    {"from": "Near", "to": "East Sawmill", "km": 1, "kmh": 60},
    {"from": "Far", "to": "West Sawmill", "km": 23, "kmh": 60},
    {"from": "Pine Ridge", "to": "East Sawmill", "km": 2.9, "kmh": 60},
    {"from": "Pine Ridge", "to": "West Sawmill", "km": 5.2, "kmh": 60},
    {"from": "Pine Ridge", "to": "North Sawmill", "km": 2.5, "kmh": 60},
    {"from": "Spruce Lake", "to": "East Sawmill", "km": 4.4, "kmh": 60},
    {"from": "Spruce Lake", "to": "West Sawmill", "km": 5.1, "kmh": 60},
    {"from": "Spruce Lake", "to": "North Sawmill", "km": 5.8, "kmh": 60},
    {"from": "Alder Creek", "to": "East Sawmill", "km": 2.6, "kmh": 60},
    {"from": "Alder Creek", "to": "West Sawmill", "km": 4.3, "kmh": 60},
    {"from": "Alder Creek", "to": "North Sawmill", "km": 1.0, "kmh": 60},
    {"from": "Birch Hill", "to": "East Sawmill", "km": 6.9, "kmh": 60},
    {"from": "Birch Hill", "to": "West Sawmill", "km": 5.0, "kmh": 60},
    {"from": "Birch Hill", "to": "North Sawmill", "km": 8.7, "kmh": 60},
    {"from": "Fir Hollow", "to": "East Sawmill", "km": 3.0, "kmh": 60},
    {"from": "Fir Hollow", "to": "West Sawmill", "km": 4.0, "kmh": 60},
    {"from": "Fir Hollow", "to": "North Sawmill", "km": 4.0, "kmh": 60}
  ],
  "orders": [
    {"mill": "North Sawmill", "wood": "sawlogs", "forest": "Pine Ridge", "loads": 1},
    {"mill": "East Sawmill", "wood": "sawlogs", "forest": "Spruce Lake", "loads": 3},
    {"mill": "West Sawmill", "wood": "sawlogs", "forest": "Alder Creek", "loads": 3},
    {"mill": "West Sawmill", "wood": "sawlogs", "forest": "Birch Hill", "loads": 3},
    {"mill": "North Sawmill", "wood": "sawlogs", "forest": "Fir Hollow", "loads": 2}
  ]
}
