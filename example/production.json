{
  "time_zone": "Europe/London",
  "minimum_rest_minutes": 660,
  "units": [
    {"name": "Main", "schedule": "schedules/main.csv", "timeout_seconds": 120},
    {"name": "Second", "schedule": "schedules/second.csv"},
    {"name": "Splinter", "schedule": "schedules/splinter.csv"}
  ],
  "travel": [
    {"from": "Studio", "to": "Quarry", "minutes": 45},
    {"from": "Studio", "to": "Farm", "minutes": 30},
    {"from": "Quarry", "to": "Farm", "minutes": 70}
  ]
}
