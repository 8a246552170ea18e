// How rest is judged before a shift or an order.
import server/scenarios
import ../main { expect_output, expect_refusal, run_edited, with_tool }
import ./roster_json { agreement, nurse, roster_text, session, span }

fn call_at_lunch(terms: Str) -> Text {
  shifts = [span("08 08:30", "08 12:00"), span("08 13:00", "08 17:00")]
  roster_text(
    [session("08 08:30", "08 12:00"), session("08 13:00", "08 17:00")],
    [nurse("Ann", shifts: shifts, phone: [span("08 12:20", "08 12:25")])],
    terms,
  )
}

test "the report shows a single minute, and every stretch of unrested work" with scenarios {
  with_tool(() => {
    one_minute = `{ "from": "2027-01-08 08:31", "to": "2027-01-08 08:32" }`
    twice = run_edited(`"ordered_in": [`, "\"ordered_in\": [{one_minute},").stdout
    expect twice.starts_with("Clinic 2027-01-08 08:30 to 12:00: opens late, at 2027-01-08 08:31\n")
    expect twice.contains("  Worked before rest was complete 2027-01-08 08:31 to 08:32\n")
    expect twice.contains("  Worked before rest was complete 2027-01-08 09:30 to 13:00\n")

    once = run_edited(`"hourly_wage": 60`, "\"hourly_wage\": 0.01, \"ordered_in\": [{one_minute}]")
    expect once.stdout.contains("  Higher rate  0h01  x 2.00  0.00\n")
  })
}

test "a split shift is refused without break_minutes" with scenarios {
  expect_refusal(
    call_at_lunch(agreement()),
    "Ann's gap between shifts, 2027-01-08 12:00 to 13:00, could be a break or a short night. Set agreement.rest.break_minutes to the longest break in a working day, or to 0 if there's none",
  )
}

test "with break_minutes, a call at lunch only earns its minimum" with scenarios {
  expect_output("", call_at_lunch(agreement(break_minutes: 60)), """
    Clinic 2027-01-08 08:30 to 12:00: opens on time
      fully staffed

    Clinic 2027-01-08 13:00 to 17:00: opens on time
      fully staffed

    Ann
      Minimum for phone advice 2027-01-08 12:20 to 12:50
        phone advice 2027-01-08 12:20 to 12:25
      Shift 2027-01-08 08:30, longest rest 11h00: rested
      Phone pay  0h30  x 1.00  30.00
      Total                    30.00
    """)
}

test "with a break_minutes of 0, a short gap is a short night" with scenarios {
  ann = nurse("Ann", shifts: [span("07 15:00", "07 23:00"), span("08 06:00", "08 14:00")])
  roster = roster_text([session("08 06:00", "08 14:00")], [ann], agreement(break_minutes: 0))
  expect_output("", roster, """
    Clinic 2027-01-08 06:00 to 14:00: opens on time
      fully staffed

    Ann
      Shift 2027-01-07 15:00, longest rest 11h00: rested
      Shift 2027-01-08 06:00, longest rest 7h00: not delayed, but the roster leaves too little rest
      Total      0.00
    """)
}

test "spans that touch, and a gap of a whole rest, are accepted" with scenarios {
  shifts = [
    span("08 12:00", "08 17:00"),
    span("07 16:00", "08 00:30"),
    span("08 08:30", "08 12:00"),
  ]
  expect_output(
    "",
    roster_text(
      [session("08 12:00", "08 17:00"), session("08 08:30", "08 12:00")],
      [nurse("Ann", shifts: shifts)],
    ),
    """
      Clinic 2027-01-08 12:00 to 17:00: opens on time
        fully staffed

      Clinic 2027-01-08 08:30 to 12:00: opens on time
        fully staffed

      Ann
        Shift 2027-01-07 16:00, longest rest 11h00: rested
        Shift 2027-01-08 08:30, longest rest 8h00: rested
        Total      0.00
      """,
  )
}

test "rest is judged before an order that begins a day, and before no other" with scenarios {
  first = span("08 08:30", "08 12:00")
  both = [first, span("08 13:00", "08 17:00")]
  nurses = [
    nurse("Ann", shifts: [], callouts: [span("07 23:30", "08 00:30")], ordered_in: both),
    nurse(
      "Bea",
      shifts: [],
      callouts: [span("07 23:30", "08 00:31"), span("08 20:00", "08 21:00")],
      ordered_in: both,
    ),
    nurse(
      "Cora",
      shifts: [],
      callouts: [span("08 02:00", "08 03:00"), span("08 07:30", "08 08:30")],
      ordered_in: [first],
    ),
    nurse("Dina", callouts: [span("08 18:00", "08 19:00")], ordered_in: [
      span("08 22:00", "08 23:00"),
    ]),
  ]

  expect_output("", roster_text([], nurses), """
    Ann
      Minimum for callout 2027-01-07 23:30 to 2027-01-08 03:30
        callout 2027-01-07 23:30 to 2027-01-08 00:30
      Callout pay  11h30  x 1.50  1035.00
      Total                       1035.00

    Bea
      Minimum for callout 2027-01-07 23:30 to 2027-01-08 03:30
        callout 2027-01-07 23:30 to 2027-01-08 00:31
      Minimum for callout 2027-01-08 20:00 to 2027-01-09 00:00
        callout 2027-01-08 20:00 to 21:00
      Worked before rest was complete 2027-01-08 08:30 to 12:00
      Worked before rest was complete 2027-01-08 13:00 to 17:00
      Worked before rest was complete 2027-01-08 20:00 to 21:00
      Callout pay  7h00  x 1.50   630.00
      Higher rate  8h30  x 2.00  1020.00
      Total                      1650.00

    Cora
      Minimum for callout 2027-01-08 02:00 to 06:00
        callout 2027-01-08 02:00 to 03:00
      Minimum for callout 2027-01-08 07:30 to 11:30
        callout 2027-01-08 07:30 to 08:30
      Worked before rest was complete 2027-01-08 08:30 to 12:00
      Callout pay  5h00  x 1.50  450.00
      Higher rate  3h30  x 2.00  420.00
      Total                      870.00

    Dina
      Minimum for callout 2027-01-08 18:00 to 22:00
        callout 2027-01-08 18:00 to 19:00
      Shift 2027-01-08 08:30, longest rest 11h00: rested
      Callout pay  5h00  x 1.50  450.00
      Total                      450.00
    """)
}

test "an order is judged a whole rest after a shift, and a whole rest is owed after it"
    with scenarios {
  evening = [span("08 18:00", "08 19:00")]
  order = [span("09 01:00", "09 02:00")]
  nurses = [
    nurse("Ann", callouts: evening, ordered_in: order),
    nurse("Bea", shifts: [span("08 08:30", "08 17:01")], callouts: evening, ordered_in: order),
    nurse(
      "Cora",
      shifts: [],
      callouts: [span("08 02:00", "08 09:00")],
      phone: [span("08 19:59", "08 20:05")],
      ordered_in: [span("08 08:30", "08 12:00")],
    ),
  ]

  expect_output("", roster_text([], nurses), """
    Ann
      Minimum for callout 2027-01-08 18:00 to 22:00
        callout 2027-01-08 18:00 to 19:00
      Shift 2027-01-08 08:30, longest rest 11h00: rested
      Worked before rest was complete 2027-01-09 01:00 to 02:00
      Callout pay  4h00  x 1.50  360.00
      Higher rate  1h00  x 2.00  120.00
      Total                      480.00

    Bea
      Minimum for callout 2027-01-08 18:00 to 22:00
        callout 2027-01-08 18:00 to 19:00
      Shift 2027-01-08 08:30, longest rest 11h00: rested
      Callout pay  5h00  x 1.50  450.00
      Total                      450.00

    Cora
      Minimum for callout 2027-01-08 02:00 to 06:00
        callout 2027-01-08 02:00 to 09:00
      Minimum for phone advice 2027-01-08 19:59 to 20:29
        phone advice 2027-01-08 19:59 to 20:05
      Worked before rest was complete 2027-01-08 08:30 to 12:00
      Worked before rest was complete 2027-01-08 19:59 to 20:05
      Callout pay  6h30  x 1.50   585.00
      Phone pay    0h24  x 1.00    24.00
      Higher rate  3h36  x 2.00   432.00
      Total                      1041.00
    """)
}
