{
  "name": "Little Dawdling",
  "target_cm": 145000,
  "max_barriers": 6,
  "start": {"x": 5000, "y": 4000},
  "finish": {"x": 31000, "y": 15000},
  "landmarks": [
    {"name": "Clock Tower", "at": {"x": 15000, "y": 30000}},
    {"name": "Old Pump", "at": {"x": 47000, "y": 4000}}
  ],
  "streets": [
    {"name": "Station Yard", "west": 1000, "south": 1000, "east": 9000, "north": 8000},
    {"name": "Market Square", "west": 24000, "south": 11000, "east": 37000, "north": 21000},
    {"name": "Tower Green", "west": 11000, "south": 26000, "east": 20000, "north": 33000},
    {"name": "Quay Road", "west": 9000, "south": 3000, "east": 48000, "north": 5000},
    {"name": "High Street", "west": 3000, "south": 15000, "east": 24000, "north": 17500},
    {"name": "Corn Street", "west": 37000, "south": 17000, "east": 48000, "north": 18800},
    {"name": "North Parade", "west": 3000, "south": 28000, "east": 48000, "north": 30000},
    {"name": "West Walk", "west": 3000, "south": 8000, "east": 5000, "north": 30000},
    {"name": "Bell Lane", "west": 15500, "south": 5000, "east": 16900, "north": 26000},
    {"name": "Fish Alley", "west": 27000, "south": 5000, "east": 28200, "north": 11000},
    {"name": "Chapel Hill", "west": 32000, "south": 21000, "east": 33600, "north": 28000},
    {"name": "Mill Road", "west": 46000, "south": 3000, "east": 48000, "north": 30000}
  ]
}
