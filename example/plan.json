{
  "line": {
    "start": "2027-01-11 13:50",
    "shifts": [
      {
        "note": "early",
        "days": ["mon", "tue", "wed", "thu", "fri"], "from": "06:00", "to": "14:00",
        "takt_seconds": 57.6,
        "breaks": [{"from": "09:00", "to": "09:15"}, {"from": "11:30", "to": "12:00"}]
      },
      {
        "note": "late",
        "days": ["mon", "tue", "wed", "thu", "fri"], "from": "14:00", "to": "22:00",
        "takt_seconds": 72,
        "breaks": [{"from": "18:00", "to": "18:30"}]
      }
    ],
    "shutdowns": [{"from": "2027-03-26 00:00", "to": "2027-03-30 00:00", "note": "Easter"}]
  },
  "stations": [
    {"name": "Cockpit", "position": 9},
    {"name": "Seats", "position": 217}
  ],
  "suppliers": [
    {
      "name": "Kabel Nord",
      "lead_minutes": 420,
      "hours": [{"days": ["mon", "tue", "wed", "thu", "fri"], "from": "07:00", "to": "16:00"}]
    },
    {
      "name": "Sitzwerk Süd",
      "lead_minutes": 90,
      "hours": [{"days": ["mon", "tue", "wed", "thu", "fri"], "from": "05:00", "to": "22:00"}],
      "shutdowns": [{"from": "2027-01-06 00:00", "to": "2027-01-07 00:00"}]
    }
  ],
  "parts": [
    {"name": "harness", "station": "Cockpit", "supplier": "Kabel Nord", "rack_size": 3},
    {
      "name": "seats", "station": "Seats", "supplier": "Sitzwerk Süd", "rack_size": 2,
      "variants": ["cloth", "leather"]
    }
  ]
}
