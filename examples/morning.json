{
  "time_zone": "America/Iqaluit",
  "agreement": {
    "callout": { "minimum_minutes": 240, "rate": 1.5 },
    "phone": { "minimum_minutes": 30, "rate": 1 },
    "rest": { "minutes": 480, "window_minutes": 660 },
    "higher_rate": 2
  },
  "clinic": [
    { "from": "2027-01-08 08:30", "to": "2027-01-08 17:00", "needs": 2, "opens_with": 1 }
  ],
  "nurses": [
    {
      "name": "Marc",
      "hourly_wage": 55.5,
      "shifts": [{ "from": "2027-01-08 08:30", "to": "2027-01-08 17:00" }],
      "callouts": [{ "from": "2027-01-08 02:15", "to": "2027-01-08 04:00" }]
    },
    {
      "name": "Siasi",
      "hourly_wage": 60,
      "shifts": [{ "from": "2027-01-08 08:30", "to": "2027-01-08 17:00" }],
      "phone": [{ "from": "2027-01-07 22:10", "to": "2027-01-07 22:20" }],
      "callouts": [
        { "from": "2027-01-07 23:30", "to": "2027-01-08 00:15" },
        { "from": "2027-01-08 02:00", "to": "2027-01-08 03:00" }
      ]
    }
  ]
}
