{
  "days": 1,
  "shift_minutes": 480,
  "loading_minutes": 0,
  "unloading_minutes": 0,
  "trailers": [
    {"name": "ab", "carries": ["a", "b"]},
    {"name": "b", "carries": ["b"]}
  ],
  "yards": [
    {"name": "0", "trailers": ["b"], "trucks": 1000},
    {"name": "4", "trailers": ["ab", "b"], "trucks": 1000}
  ],
  "roads": [
    {"from": "1", "to": "0", "km": 30, "kmh": 60},
    {"from": "2", "to": "1", "km": 0, "kmh": 60},
    {"from": "3", "to": "1", "km": 15, "kmh": 60},
    {"from": "4", "to": "1", "km": 0, "kmh": 60},
    {"from": "5", "to": "0", "km": 45, "kmh": 60},
    {"from": "6", "to": "0", "km": 15, "kmh": 60},
    {"from": "7", "to": "1", "km": 0, "kmh": 60}
  ],
  "orders": [
    {"mill": "0", "wood": "a", "forest": "6", "loads": 10},
    {"mill": "5", "wood": "a", "forest": "2", "loads": 760831},
    {"mill": "7", "wood": "b", "forest": "2", "loads": 807113},
    {"mill": "2", "wood": "a", "forest": "7", "loads": 641903},
    {"mill": "4", "wood": "a", "forest": "1", "loads": 852366},
    {"mill": "6", "wood": "b", "forest": "7", "loads": 658213},
    {"mill": "0", "wood": "a", "forest": "4", "loads": 1},
    {"mill": "7", "wood": "a", "forest": "4", "loads": 622818},
    {"mill": "2", "wood": "b", "forest": "1", "loads": 1},
    {"mill": "5", "wood": "a", "forest": "6", "loads": 818478},
    {"mill": "5", "wood": "a", "forest": "7", "loads": 718608},
    {"mill": "3", "wood": "a", "forest": "7", "loads": 1},
    {"mill": "2", "wood": "a", "forest": "1", "loads": 10},
    {"mill": "6", "wood": "b", "forest": "3", "loads": 100000},
    {"mill": "6", "wood": "b", "forest": "6", "loads": 465671},
    {"mill": "1", "wood": "b", "forest": "5", "loads": 987015},
    {"mill": "3", "wood": "b", "forest": "2", "loads": 488548},
    {"mill": "4", "wood": "b", "forest": "5", "loads": 1},
    {"mill": "5", "wood": "b", "forest": "4", "loads": 19380},
    {"mill": "7", "wood": "a", "forest": "2", "loads": 100000},
    {"mill": "7", "wood": "b", "forest": "3", "loads": 10},
    {"mill": "1", "wood": "a", "forest": "4", "loads": 100000},
    {"mill": "4", "wood": "b", "forest": "7", "loads": 642451},
    {"mill": "1", "wood": "a", "forest": "7", "loads": 10},
    {"mill": "5", "wood": "b", "forest": "2", "loads": 631531},
    {"mill": "1", "wood": "a", "forest": "1", "loads": 895458}
  ]
}
