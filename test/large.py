#!/usr/bin/env python3
"""Runs ten-year rosters through the built program, and checks its reports, refusals and plans.

Each function that's listed in CHECKS stands alone, and builds what it needs from the usual roster.
"""
import datetime
import itertools
import json
import os
import random
import re
import subprocess

NIGHTS = 3650
DECADE_MINUTES = NIGHTS * 24 * 60
DAYS = [datetime.date(2027, 1, 1) + datetime.timedelta(days=n) for n in range(NIGHTS)]
DECADE_START, DECADE_END = f"{DAYS[0]} 01:00", f"{DAYS[-1] + datetime.timedelta(days=1)} 01:00"
NAMES = [f"Nurse {n}" for n in range(20)]


def span(start, end, **more):
    return {"from": start, "to": end, **more}


def daily(start, end, **more):
    """A span for each day. The last comes first, so that the program has to sort them."""
    return [span(f"{day} {start}", f"{day} {end}", **more) for day in reversed(DAYS)]


def agreement(**changes):
    return {
        "callout": {"minimum_minutes": 240, "rate": 1.5},
        "phone": {"minimum_minutes": 30, "rate": 1},
        "rest": {"minutes": 480, "window_minutes": 660},
        "higher_rate": 2,
        **changes,
    }


def nurse(name, **spans):
    return {"name": name, "hourly_wage": 60, "shifts": [], **spans}


def busy_nurse(name, **changes):
    """Works every day, and has a phone call and two callouts every night."""
    spans = {
        "shifts": daily("08:30", "17:00"),
        "phone": daily("00:10", "00:20"),
        "callouts": daily("01:00", "02:00") + daily("02:30", "03:00"),
        **changes,
    }
    return nurse(name, **spans)


def morning_clinics():
    return daily("08:30", "12:00", needs=2, opens_with=1)


def run(*arguments, **changes):
    """Runs the usual roster, of twenty busy nurses, with these changes to its fields."""
    roster = {
        "time_zone": "America/Atikokan",  # Its clocks never change, so every night is alike.
        "agreement": agreement(),
        "clinic": morning_clinics(),
        "nurses": [busy_nurse(name) for name in NAMES],
        **changes,
    }
    command = [os.environ["PROGRAM"], *arguments]
    return subprocess.run(command, input=json.dumps(roster), capture_output=True, text=True)


def each_day(*lines, days=DAYS):
    return [line.format(day) for day in days for line in lines]


def expect_report(done, sections):
    assert (done.returncode, done.stderr) == (0, ""), done.stderr
    expected = "\n\n".join("\n".join(lines) for lines in sections) + "\n"
    for found, line in itertools.zip_longest(done.stdout.split("\n"), expected.split("\n")):
        assert found == line, (found, line)


def expect_refusal(done, reason):
    assert (done.returncode, done.stdout) == (1, "") and reason in done.stderr, done.stderr


def busy_report(minimum_ends, pay):
    """The report's sections for twenty busy nurses, whose callout minimums end at this time."""
    mornings = [
        [
            f"Clinic {day} 08:30 to 12:00: opens late, at {day} 11:00",
            f"  closed {day} 08:30 to 11:00, with 0 of 2 nurses",
        ]
        for day in reversed(DAYS)
    ]
    nights = [
        *each_day(
            "  Minimum for phone advice {} 00:10 to 00:40",
            "    phone advice {} 00:10 to 00:20",
            "  Minimum for callout {} 01:00 to " + minimum_ends,
            "    callout {} 01:00 to 02:00",
            "    callout {} 02:30 to 03:00",
        ),
        *each_day("  Shift {0} 08:30, longest rest 5h30: protected until {0} 11:00"),
        *each_day("  Worked before rest was complete {} 02:30 to 03:00"),
        *each_day("  Lost to rest {} 08:30 to 11:00"),
    ]
    return mornings + [[name, *nights, *pay] for name in NAMES]


def check_busy_nights():
    """A night pays 315 for callouts, 30 for the phone, 60 at the higher rate and 150 for rest."""
    pay = [
        "  Callout pay  12775h00  x 1.50  1149750.00",
        "  Phone pay     1825h00  x 1.00   109500.00",
        "  Higher rate   1825h00  x 2.00   219000.00",
        "  Rest pay      9125h00  x 1.00   547500.00",
        "  Total                          2025750.00",
    ]
    expect_report(run(), busy_report("05:00", pay))


def check_own_minimums_every_night():
    """A night's first callout has six hours of its own. The second's twelve count for nothing."""
    medevacs = daily("02:30", "03:00", minimum_minutes=720)
    medevacs += daily("01:00", "02:00", minimum_minutes=360)
    pay = [
        "  Callout pay  20075h00  x 1.50  1806750.00",
        "  Phone pay     1825h00  x 1.00   109500.00",
        "  Higher rate   1825h00  x 2.00   219000.00",
        "  Rest pay      9125h00  x 1.00   547500.00",
        "  Total                          2682750.00",
    ]
    done = run(nurses=[busy_nurse(name, callouts=medevacs) for name in NAMES])
    expect_report(done, busy_report("07:00", pay))


def check_one_long_clinic_and_minimum():
    """One clinic span has a shortage every night, and one minimum takes in all those callouts."""
    ann = nurse(
        "Ann", callouts=daily("01:00", "02:00"), ordered_in=[span(f"{DAYS[0]} 02:00", DECADE_END)]
    )
    done = run(
        agreement=agreement(callout={"minimum_minutes": DECADE_MINUTES, "rate": 1}),
        clinic=[span(DECADE_START, DECADE_END, needs=1, opens_with=1)],
        nurses=[ann],
    )
    clinic_lines = [
        f"Clinic {DECADE_START} to {DECADE_END}: opens late, at {DAYS[0]} 02:00",
        *each_day("  closed {} 01:00 to 02:00, with 0 of 1 nurse"),
    ]
    nurse_lines = [
        "Ann",
        f"  Minimum for callout {DECADE_START} to {DECADE_END}",
        *each_day("    callout {} 01:00 to 02:00"),
        "  Callout pay  87600h00  x 1.00  5256000.00",
        "  Total                          5256000.00",
    ]
    expect_report(done, [clinic_lines, nurse_lines])


def check_many_callouts_that_begin_together():
    """They share the longest of their own minimums, which lasts ten years and is listed last."""
    tied = [
        span(DECADE_START, f"{DAYS[0]} 02:00", minimum_minutes=minutes)
        for minutes in range(0, DECADE_MINUTES + 1, 60)
    ]
    ann = nurse("Ann", callouts=daily("01:00", "02:00") + tied, ordered_in=[])
    lines = [
        "Ann",
        f"  Minimum for callout {DECADE_START} to {DECADE_END}",
        *[f"    callout {DECADE_START} to 02:00"] * len(tied),
        *each_day("    callout {} 01:00 to 02:00"),
        "  Callout pay  87600h00  x 1.50  7884000.00",
        "  Total                          7884000.00",
    ]
    expect_report(run(clinic=[], nurses=[ann]), [lines])


def check_orders_that_look_back_ten_years():
    """Each day begins with an order, whose window takes in all the earlier nights.

    None of those has a whole rest. Each order ends with a callout from the clinic.
    """
    sleepless = {
        "shifts": [span("2026-12-31 15:00", "2026-12-31 23:00")],
        "callouts": daily("01:00", "02:00") + daily("17:00", "18:00"),
        "ordered_in": daily("08:30", "17:00"),
    }
    done = run(
        agreement=agreement(rest={"minutes": 480, "window_minutes": DECADE_MINUTES}),
        clinic=[],
        nurses=[nurse(name, **sleepless) for name in NAMES],
    )
    lines = [
        *each_day(
            "  Minimum for callout {} 01:00 to 05:00",
            "    callout {} 01:00 to 02:00",
            "  No minimum",
            "    callout {} 17:00 to 18:00",
        ),
        "  Shift 2026-12-31 15:00, longest rest 87600h00: rested",
        # No rest is required until after the first order, so the first callout isn't unrested.
        f"  Worked before rest was complete {DAYS[0]} 08:30 to 18:00",
        *each_day(
            "  Worked before rest was complete {} 01:00 to 02:00",
            "  Worked before rest was complete {} 08:30 to 18:00",
            days=DAYS[1:],
        ),
        "  Callout pay  10951h00  x 1.50   985590.00",
        "  Higher rate  38324h00  x 2.00  4598880.00",
        "  Total                          5584470.00",
    ]
    expect_report(done, [[name, *lines] for name in NAMES])


def check_overlap_on_the_last_day():
    late = span(f"{DAYS[-1]} 11:59", f"{DAYS[-1]} 13:00", needs=1, opens_with=1)
    done = run(clinic=morning_clinics() + [late])
    expect_refusal(done, f"clinic[0] and clinic[{NIGHTS}] overlap")


def check_short_gap_on_the_last_day():
    evening = span(f"{DAYS[-1]} 18:00", f"{DAYS[-1]} 20:00")
    bo = busy_nurse("Bo", shifts=daily("08:30", "17:00") + [evening])
    done = run(nurses=[busy_nurse(name) for name in NAMES] + [bo])
    expect_refusal(done, f"Bo's gap between shifts, {DAYS[-1]} 17:00 to 18:00,")


def check_plan_for_every_morning():
    """Each morning, the first two nurses cover until the others are back, for 150 each."""
    plan = [
        f"Cover from {DAYS[0]} 07:00",
        *each_day(
            "  order in Nurse 0 {} 08:30 to 11:00, longest rest 5h30",
            "  order in Nurse 1 {} 08:30 to 11:00, longest rest 5h30",
        ),
        "  closed 9125h00 before, 0h00 after",
        "  short 0h00 before, 0h00 after",
        "  extra cost 1095000.00",
    ]
    covering = [busy_nurse(name, ordered_in=daily("08:30", "11:00")) for name in NAMES[:2]]
    by_hand = run(nurses=covering + [busy_nurse(name) for name in NAMES[2:]])
    done = run("--cover", f"{DAYS[0]} 07:00", "--full")
    expect_report(done, [plan, by_hand.stdout.splitlines()])


def draw_calls(rng, longest):
    """Two calls a day, at any hour."""
    calls = []
    for day in DAYS * 2:
        begins = datetime.datetime.combine(day, datetime.time())
        begins += datetime.timedelta(minutes=rng.randrange(24 * 60))
        ends = begins + datetime.timedelta(minutes=rng.randint(1, longest))
        calls.append(span(f"{begins}Z", f"{ends}Z"))
    return calls


def read_order(line):
    """The nurse's name and the span, from a line of a plan."""
    order = re.fullmatch(r"  order in (Nurse \d+) (\S+) (\S+) to (.+), longest rest \S+", line)
    name, day, begins, ends = order.groups()
    has_own_date = " " in ends
    return name, span(f"{day} {begins}", ends if has_own_date else f"{day} {ends}")


def check_plan_entered_as_printed():
    """The clinic never shuts, the nurses' nights all differ, and the clocks change twenty times."""
    rng = random.Random(1)
    always = span(f"{DAYS[0]} 00:00", f"{DAYS[-1]} 23:59")
    nurses = {
        name: busy_nurse(
            name,
            callouts=draw_calls(rng, 90),
            phone=draw_calls(rng, 15),
            available=[always],
            ordered_in=[],
        )
        for name in NAMES
    }
    station = {"time_zone": "America/Iqaluit", "clinic": [dict(always, needs=12, opens_with=3)]}
    done = run("--cover", always["from"], "--full", nurses=list(nurses.values()), **station)
    assert done.returncode == 0, done.stderr

    plan = done.stdout.split("\n\n")[0].splitlines()
    _heading, *orders, closed, _short, _cost = plan
    assert len(orders) > 50_000 and closed.endswith(" 0h00 after"), (len(orders), closed)

    for name, hours in map(read_order, orders):
        nurses[name]["ordered_in"].append(hours)
    by_hand = run(nurses=list(nurses.values()), **station)
    expect_report(done, [plan, by_hand.stdout.splitlines()])


CHECKS = [
    check_busy_nights,
    check_own_minimums_every_night,
    check_one_long_clinic_and_minimum,
    check_many_callouts_that_begin_together,
    check_orders_that_look_back_ten_years,
    check_overlap_on_the_last_day,
    check_short_gap_on_the_last_day,
    check_plan_for_every_morning,
    check_plan_entered_as_printed,
]

for check in CHECKS:
    check()
