#!/usr/bin/env python3
"""Runs ten years of busy nights for twenty nurses through the built program, and checks the totals."""
import datetime
import json
import os
import subprocess

NIGHTS, NURSES = 3650, 20
days = [datetime.date(2027, 1, 1) + datetime.timedelta(days=n) for n in range(NIGHTS)]


def daily(start, end):
    return [{"from": f"{day} {start}", "to": f"{day} {end}"} for day in reversed(days)]


nurse = {
    "hourly_wage": 60,
    "shifts": daily("08:30", "17:00"),
    "phone": daily("00:10", "00:20"),
    "callouts": daily("01:00", "02:00") + daily("02:30", "03:00"),
}
roster = {
    "time_zone": "America/Atikokan",  # Its clocks never change, so every night is alike.
    "agreement": {
        "callout": {"minimum_minutes": 240, "rate": 1.5},
        "phone": {"minimum_minutes": 30, "rate": 1},
        "rest": {"minutes": 480, "window_minutes": 660},
        "higher_rate": 2,
    },
    "clinic": [dict(hours, needs=2, opens_with=1) for hours in daily("08:30", "12:00")],
    "nurses": [dict(nurse, name=f"Nurse {n}") for n in range(NURSES)],
}

run = subprocess.run(
    [os.environ["PROGRAM"]], input=json.dumps(roster), capture_output=True, text=True, check=True
)
lines = run.stdout.splitlines()

# Each night pays 30 for the phone, 315 for the callouts, 60 at the higher rate and 150 for rest.
totals = [line.split()[-1] for line in lines if line.startswith("  Total")]
assert totals == [f"{555 * NIGHTS}.00"] * NURSES, totals
assert sum("opens late" in line and line.endswith("11:00") for line in lines) == NIGHTS
