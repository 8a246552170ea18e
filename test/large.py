#!/usr/bin/env python3
"""Runs ten years of busy nights for twenty nurses through the built program, and checks every line."""
import datetime
import itertools
import json
import os
import random
import re
import subprocess

NIGHTS, NURSES = 3650, 20
days = [datetime.date(2027, 1, 1) + datetime.timedelta(days=n) for n in range(NIGHTS)]


def daily(start, end):
    return [{"from": f"{day} {start}", "to": f"{day} {end}"} for day in reversed(days)]


nurse = {
    "hourly_wage": 60,
    "shifts": daily("08:30", "17:00"),
    "phone": daily("00:10", "00:20"),
    "callouts": daily("01:00", "02:00") + daily("02:30", "03:00"),
}
roster = {
    "time_zone": "America/Atikokan",  # Its clocks never change, so every night is alike.
    "agreement": {
        "callout": {"minimum_minutes": 240, "rate": 1.5},
        "phone": {"minimum_minutes": 30, "rate": 1},
        "rest": {"minutes": 480, "window_minutes": 660},
        "higher_rate": 2,
    },
    "clinic": [dict(hours, needs=2, opens_with=1) for hours in daily("08:30", "12:00")],
    "nurses": [dict(nurse, name=f"Nurse {n}") for n in range(NURSES)],
}


def run(*arguments, **changes):
    text = json.dumps(dict(roster, **changes))
    command = [os.environ["PROGRAM"], *arguments]
    return subprocess.run(command, input=text, capture_output=True, text=True)


def each_day(*lines):
    return [line.format(day) for day in days for line in lines]


def expect_report(done, sections):
    assert (done.returncode, done.stderr) == (0, ""), done.stderr
    expected = "\n\n".join("\n".join(lines) for lines in sections) + "\n"
    for found, line in itertools.zip_longest(done.stdout.split("\n"), expected.split("\n")):
        assert found == line, (found, line)


def expect_refusal(done, reason):
    assert (done.returncode, done.stdout) == (1, "") and reason in done.stderr, done.stderr


# Each night pays 30 for the phone, 315 for the callouts, 60 at the higher rate and 150 for rest.
nights = [
    *each_day(
        "  Minimum for phone advice {} 00:10 to 00:40",
        "    phone advice {} 00:10 to 00:20",
        "  Minimum for callout {} 01:00 to 05:00",
        "    callout {} 01:00 to 02:00",
        "    callout {} 02:30 to 03:00",
    ),
    *each_day("  Shift {0} 08:30, longest rest 5h30: protected until {0} 11:00"),
    *each_day("  Worked before rest was complete {} 02:30 to 03:00"),
    *each_day("  Lost to rest {} 08:30 to 11:00"),
    "  Callout pay  12775h00  x 1.50  1149750.00",
    "  Phone pay     1825h00  x 1.00   109500.00",
    "  Higher rate   1825h00  x 2.00   219000.00",
    "  Rest pay      9125h00  x 1.00   547500.00",
    "  Total                          2025750.00",
]
mornings = [
    [
        f"Clinic {day} 08:30 to 12:00: opens late, at {day} 11:00",
        f"  closed {day} 08:30 to 11:00, with 0 of 2 nurses",
    ]
    for day in reversed(days)
]
expect_report(run(), mornings + [[f"Nurse {n}", *nights] for n in range(NURSES)])

# One clinic span has a shortage for every night, and one minimum takes in all of those callouts.
start, end = f"{days[0]} 01:00", f"{days[-1] + datetime.timedelta(days=1)} 01:00"
decade = {"from": start, "to": end}
long_minimum = dict(roster["agreement"], callout={"minimum_minutes": NIGHTS * 24 * 60, "rate": 1})
ann = {"name": "Ann", "hourly_wage": 60, "shifts": [], "callouts": daily("01:00", "02:00")}
ann["ordered_in"] = [dict(decade, **{"from": f"{days[0]} 02:00"})]
expect_report(
    run(agreement=long_minimum, clinic=[dict(decade, needs=1, opens_with=1)], nurses=[ann]),
    [
        [
            f"Clinic {start} to {end}: opens late, at {days[0]} 02:00",
            *each_day("  closed {} 01:00 to 02:00, with 0 of 1 nurse"),
        ],
        [
            "Ann",
            f"  Minimum for callout {start} to {end}",
            *each_day("    callout {} 01:00 to 02:00"),
            "  Callout pay  87600h00  x 1.00  5256000.00",
            "  Total                          5256000.00",
        ],
    ],
)

# The same minimum is the first callout's own, and is listed last among many that begin with it.
tied = [
    {"from": start, "to": f"{days[0]} 02:00", "minimum_minutes": minutes}
    for minutes in range(0, NIGHTS * 24 * 60 + 1, 60)
]
expect_report(
    run(clinic=[], nurses=[dict(ann, ordered_in=[], callouts=ann["callouts"] + tied)]),
    [
        [
            "Ann",
            f"  Minimum for callout {start} to {end}",
            *[f"    callout {start} to 02:00"] * len(tied),
            *each_day("    callout {} 01:00 to 02:00"),
            "  Callout pay  87600h00  x 1.50  7884000.00",
            "  Total                          7884000.00",
        ]
    ],
)

# Each night's first callout has six hours of its own. The second's twelve count for nothing.
medevacs = [dict(span, minimum_minutes=720) for span in daily("02:30", "03:00")]
medevacs += [dict(span, minimum_minutes=360) for span in daily("01:00", "02:00")]
longer_nights = [
    line.replace("01:00 to 05:00", "01:00 to 07:00")
    .replace("12775h00  x 1.50  1149750.00", "20075h00  x 1.50  1806750.00")
    .replace("2025750.00", "2682750.00")
    for line in nights
]
expect_report(
    run(nurses=[dict(each, callouts=medevacs) for each in roster["nurses"]]),
    mornings + [[f"Nurse {n}", *longer_nights] for n in range(NURSES)],
)

# Each day begins with an order, whose window takes in all the earlier nights, and none has a whole
# rest. Each order ends with a callout from the clinic.
long_window = {"minutes": 480, "window_minutes": NIGHTS * 24 * 60}
sleepless = {
    "hourly_wage": 60,
    "shifts": [{"from": "2026-12-31 15:00", "to": "2026-12-31 23:00"}],
    "callouts": daily("01:00", "02:00") + daily("17:00", "18:00"),
    "ordered_in": daily("08:30", "17:00"),
}
tired_days = [
    *each_day(
        "  Minimum for callout {} 01:00 to 05:00",
        "    callout {} 01:00 to 02:00",
        "  No minimum",
        "    callout {} 17:00 to 18:00",
    ),
    "  Shift 2026-12-31 15:00, longest rest 87600h00: rested",
    *each_day(
        "  Worked before rest was complete {} 01:00 to 02:00",
        "  Worked before rest was complete {} 08:30 to 18:00",
    )[1:],
    "  Callout pay  10951h00  x 1.50   985590.00",
    "  Higher rate  38324h00  x 2.00  4598880.00",
    "  Total                          5584470.00",
]
expect_report(
    run(
        agreement=dict(roster["agreement"], rest=long_window),
        clinic=[],
        nurses=[dict(sleepless, name=f"Nurse {n}") for n in range(NURSES)],
    ),
    [[f"Nurse {n}", *tired_days] for n in range(NURSES)],
)

# A mistake on the last day is still found.
late = {"from": f"{days[-1]} 11:59", "to": f"{days[-1]} 13:00", "needs": 1, "opens_with": 1}
expect_refusal(run(clinic=roster["clinic"] + [late]), f"clinic[0] and clinic[{NIGHTS}] overlap")

evening = {"from": f"{days[-1]} 18:00", "to": f"{days[-1]} 20:00"}
split = dict(nurse, name="Bo", shifts=nurse["shifts"] + [evening])
expect_refusal(
    run(nurses=roster["nurses"] + [split]), f"Bo's gap between shifts, {days[-1]} 17:00 to 18:00,"
)

# Each morning, the first two nurses cover until the others are back, for 150 each.
plan = [
    f"Cover from {days[0]} 07:00",
    *each_day(
        "  order in Nurse 0 {} 08:30 to 11:00, longest rest 5h30",
        "  order in Nurse 1 {} 08:30 to 11:00, longest rest 5h30",
    ),
    "  closed 9125h00 before, 0h00 after",
    "  short 0h00 before, 0h00 after",
    "  extra cost 1095000.00",
]
entered = [dict(each, ordered_in=daily("08:30", "11:00")) for each in roster["nurses"][:2]]
by_hand = run(nurses=entered + roster["nurses"][2:]).stdout.splitlines()
expect_report(run("--cover", f"{days[0]} 07:00", "--full"), [plan, by_hand])


def drawn(longest):
    """Two calls a day, at any hour."""
    for day in days * 2:
        begins = datetime.datetime.combine(day, datetime.time())
        begins += datetime.timedelta(minutes=random.randrange(24 * 60))
        ends = begins + datetime.timedelta(minutes=random.randint(1, longest))
        yield {"from": f"{begins}Z", "to": f"{ends}Z"}


# The clinic never shuts, no two nurses' nights are alike, and the clocks change twenty times. The
# orders are entered just as they were printed.
random.seed(1)
always = {"from": f"{days[0]} 00:00", "to": f"{days[-1]} 23:59"}
varied = {
    each["name"]: dict(
        each, callouts=list(drawn(90)), phone=list(drawn(15)), available=[always], ordered_in=[]
    )
    for each in roster["nurses"]
}
station = {
    "time_zone": "America/Iqaluit",
    "clinic": [dict(always, needs=12, opens_with=3)],
    "nurses": list(varied.values()),
}
done = run("--cover", always["from"], "--full", **station)
plan = done.stdout.split("\n\n")[0].splitlines()
assert len(plan) > 50_000 and plan[-3].endswith(" 0h00 after"), (done.stderr, plan[-3:])
for line in plan[1:-3]:
    order = re.fullmatch(r"  order in (Nurse \d+) (\S+) (\S+) to (.+), longest rest \S+", line)
    name, day, begins, ends = order.groups()
    span = {"from": f"{day} {begins}", "to": ends if " " in ends else f"{day} {ends}"}
    varied[name]["ordered_in"].append(span)
expect_report(done, [plan, run(**station).stdout.splitlines()])
