{
  "line": {
    "start": "2027-01-11 10:00",
    "shifts": [
      {
        "days": ["mon", "tue", "wed", "thu", "fri"], "from": "06:00", "to": "22:00",
        "takt_seconds": 600
      }
    ]
  },
  "stations": [
    {"name": "Axle", "position": 0},
    {"name": "Seats", "position": 2}
  ],
  "suppliers": [
    {
      "name": "Sitzwerk",
      "lead_minutes": 60,
      "hours": [{"days": ["mon", "tue", "wed", "thu", "fri"], "from": "07:00", "to": "16:00"}],
      "truck": {"places": 4, "loading_minutes": 45}
    },
    {
      "name": "Achsen",
      "lead_minutes": 80,
      "hours": [{"days": ["mon", "tue", "wed", "thu", "fri"], "from": "07:00", "to": "16:00"}]
    }
  ],
  "parts": [
    {"name": "seats", "station": "Seats", "supplier": "Sitzwerk", "rack_size": 2, "rack_places": 3},
    {"name": "mats", "station": "Axle", "supplier": "Sitzwerk", "rack_size": 2},
    {"name": "axle", "station": "Axle", "supplier": "Achsen", "rack_size": 4, "rack_places": 5}
  ]
}
