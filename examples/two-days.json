{
  "time_zone": "America/Iqaluit",
  "agreement": {
    "callout": { "minimum_minutes": 180, "rate": 1.5 },
    "phone": { "minimum_minutes": 0, "rate": 1.25 },
    "rest": { "minutes": 480, "window_minutes": 600, "break_minutes": 60, "phone_is_work": false },
    "higher_rate": 2.5
  },
  "clinic": [
    { "from": "2026-10-31 15:00", "to": "2026-10-31 18:00", "needs": 1, "opens_with": 1 },
    { "from": "2026-11-01 08:00", "to": "2026-11-01 12:00", "needs": 2, "opens_with": 2 }
  ],
  "nurses": [
    {
      "name": "Leah",
      "hourly_wage": 48,
      "shifts": [
        { "from": "2026-10-31 15:00", "to": "2026-11-01 00:00" },
        { "from": "2026-11-01 06:00", "to": "2026-11-01 12:00" }
      ],
      "callouts": [{ "from": "2026-10-31 16:00", "to": "2026-10-31 16:45" }],
      "phone": [{ "from": "2026-11-01 03:00", "to": "2026-11-01 03:07" }]
    },
    {
      "name": "Tomas",
      "hourly_wage": 52.125,
      "shifts": [
        { "from": "2026-11-01 08:00", "to": "2026-11-01 12:00" },
        { "from": "2026-11-01 13:00", "to": "2026-11-01 16:00" }
      ],
      "callouts": [{ "from": "2026-11-01 01:30-04:00", "to": "2026-11-01 01:15-05:00" }]
    }
  ]
}
