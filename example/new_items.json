[
  { "name": "odometer", "size": 16, "importance": 100, "essential": true, "counter": true },
  { "name": "trip", "size": 16, "importance": 60, "related": ["odometer", "trip_fuel"] },
  { "name": "trip_fuel", "size": 16, "importance": 40 },
  { "name": "fault_codes", "size": 2048, "importance": 90, "essential": true },
  { "name": "seat", "size": 64, "importance": 50, "related": ["mirrors"] },
  { "name": "mirrors", "size": 64, "importance": 50 },
  { "name": "station", "was": "radio", "size": 64, "importance": 10 },
  { "name": "climate", "size": 16, "importance": 20 }
]
