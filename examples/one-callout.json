{
  "time_zone": "America/Iqaluit",
  "agreement": {
    "callout": { "minimum_minutes": 240, "rate": 1.5 },
    "phone": { "minimum_minutes": 30, "rate": 1 },
    "rest": { "minutes": 480, "window_minutes": 660 },
    "higher_rate": 2
  },
  "clinic": [
    { "from": "2027-01-08 08:30", "to": "2027-01-08 17:00", "needs": 1, "opens_with": 1 }
  ],
  "nurses": [
    {
      "name": "Ann",
      "hourly_wage": 60,
      "shifts": [
        { "from": "2027-01-07 08:30", "to": "2027-01-07 17:00" },
        { "from": "2027-01-08 08:30", "to": "2027-01-08 17:00" }
      ],
      "callouts": [{ "from": "2027-01-08 02:00", "to": "2027-01-08 03:00" }]
    }
  ]
}
