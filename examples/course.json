{
  "route": [
    {"x": 5000, "y": 4000},
    {"x": 4000, "y": 8000},
    {"x": 4000, "y": 29000},
    {"x": 12000, "y": 29000},
    {"x": 15000, "y": 30000},
    {"x": 19000, "y": 29000},
    {"x": 47000, "y": 29000},
    {"x": 47000, "y": 4000},
    {"x": 16200, "y": 4000},
    {"x": 16200, "y": 16200},
    {"x": 24000, "y": 16200},
    {"x": 31000, "y": 15000}
  ],
  "barriers": [
    {"from": {"x": 27000, "y": 8000}, "to": {"x": 28200, "y": 8000}},
    {"from": {"x": 42000, "y": 17000}, "to": {"x": 42000, "y": 18800}}
  ]
}
