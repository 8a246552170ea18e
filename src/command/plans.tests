// Whom --cover orders in, and what that costs.
import server/scenarios { CommandResult, run_command }
import ../main { at_seven, expect_output, morning, morning_plan, text_of, with_tool }
import ./roster_json { agreement, all_day, nurse, own_minimum, roster_text, session, span }

const huge = 100_000_000_000_000_000

fn siasi() -> Text {
  callouts = [span("07 23:30", "08 00:15"), span("08 02:00", "08 03:00")]
  nurse("Siasi", callouts: callouts, phone: [span("07 22:10", "07 22:20")])
}

test "the morning in the README is covered by the better rested nurse" with scenarios {
  expect_output(at_seven, text_of(morning), text_of(morning_plan).trim_end())
}

test "with --full, both nurses are kept all day" with scenarios {
  expect_output("{at_seven} --full", text_of(morning), """
    Cover from 2027-01-08 07:00
      order in Marc 2027-01-08 08:30 to 17:00, longest rest 4h45
      order in Siasi 2027-01-08 08:30 to 17:00, longest rest 5h30
      closed 2h30 before, 0h00 after
      short 1h00 before, 0h00 after
      extra cost 981.75

    Clinic 2027-01-08 08:30 to 17:00: opens on time
      fully staffed

    Marc
      Minimum for callout 2027-01-08 02:15 to 06:15
        callout 2027-01-08 02:15 to 04:00
      Shift 2027-01-08 08:30, longest rest 4h45: protected until 2027-01-09 01:00
      Worked before rest was complete 2027-01-08 08:30 to 17:00
      Callout pay  4h00  x 1.50   333.00
      Higher rate  8h30  x 2.00   943.50
      Total                      1276.50

    Siasi
      Minimum for phone advice 2027-01-07 22:10 to 22:40
        phone advice 2027-01-07 22:10 to 22:20
      Minimum for callout 2027-01-07 23:30 to 2027-01-08 03:30
        callout 2027-01-07 23:30 to 2027-01-08 00:15
        callout 2027-01-08 02:00 to 03:00
      Shift 2027-01-08 08:30, longest rest 5h30: protected until 2027-01-09 01:00
      Worked before rest was complete 2027-01-08 08:30 to 17:00
      Callout pay  4h00  x 1.50   360.00
      Phone pay    0h30  x 1.00    30.00
      Higher rate  8h30  x 2.00  1020.00
      Total                      1410.00
    """)
}

test "a plan can begin partway through the morning, and spare a nurse" with scenarios {
  expect_output(`--cover "2027-01-08 09:05" --spare siasi`, text_of(morning), """
    Cover from 2027-01-08 09:05
      order in Marc 2027-01-08 09:05 to 11:00, longest rest 5h05
      closed 1h55 before, 0h00 after
      short 1h00 before, 7h55 after
      extra cost 106.38

    Clinic 2027-01-08 08:30 to 17:00: opens late, at 2027-01-08 09:05
      closed 2027-01-08 08:30 to 09:05, with 0 of 2 nurses
      short 2027-01-08 09:05 to 17:00, with 1 of 2 nurses

    Marc
      Minimum for callout 2027-01-08 02:15 to 06:15
        callout 2027-01-08 02:15 to 04:00
      Shift 2027-01-08 08:30, longest rest 4h45: protected until 2027-01-08 19:00
      Worked before rest was complete 2027-01-08 09:05 to 11:00
      Lost to rest 2027-01-08 08:30 to 09:05
      Lost to rest 2027-01-08 11:00 to 17:00
      Callout pay  4h00  x 1.50  333.00
      Higher rate  1h55  x 2.00  212.75
      Rest pay     6h35  x 1.00  365.38
      Total                      911.13

    Siasi
      Minimum for phone advice 2027-01-07 22:10 to 22:40
        phone advice 2027-01-07 22:10 to 22:20
      Minimum for callout 2027-01-07 23:30 to 2027-01-08 03:30
        callout 2027-01-07 23:30 to 2027-01-08 00:15
        callout 2027-01-08 02:00 to 03:00
      Shift 2027-01-08 08:30, longest rest 5h30: protected until 2027-01-08 11:00
      Lost to rest 2027-01-08 08:30 to 11:00
      Callout pay  4h00  x 1.50  360.00
      Phone pay    0h30  x 1.00   30.00
      Rest pay     2h30  x 1.00  150.00
      Total                      540.00
    """)
}

test "with everyone spared, there are no orders" with scenarios {
  expect_output("{at_seven} --spare Marc --spare Siasi", text_of(morning), """
    Cover from 2027-01-08 07:00
      no orders
      closed 2h30 before, 2h30 after
      short 1h00 before, 1h00 after
      extra cost 0.00

    Clinic 2027-01-08 08:30 to 17:00: opens late, at 2027-01-08 11:00
      closed 2027-01-08 08:30 to 11:00, with 0 of 2 nurses
      short 2027-01-08 11:00 to 12:00, with 1 of 2 nurses

    Marc
      Minimum for callout 2027-01-08 02:15 to 06:15
        callout 2027-01-08 02:15 to 04:00
      Shift 2027-01-08 08:30, longest rest 4h45: protected until 2027-01-08 12:00
      Lost to rest 2027-01-08 08:30 to 12:00
      Callout pay  4h00  x 1.50  333.00
      Rest pay     3h30  x 1.00  194.25
      Total                      527.25

    Siasi
      Minimum for phone advice 2027-01-07 22:10 to 22:40
        phone advice 2027-01-07 22:10 to 22:20
      Minimum for callout 2027-01-07 23:30 to 2027-01-08 03:30
        callout 2027-01-07 23:30 to 2027-01-08 00:15
        callout 2027-01-08 02:00 to 03:00
      Shift 2027-01-08 08:30, longest rest 5h30: protected until 2027-01-08 11:00
      Lost to rest 2027-01-08 08:30 to 11:00
      Callout pay  4h00  x 1.50  360.00
      Phone pay    0h30  x 1.00   30.00
      Rest pay     2h30  x 1.00  150.00
      Total                      540.00
    """)
}

test "--spare finds a name with either apostrophe, and it's printed as given" with scenarios {
  with_tool(() => {
    done = run_command("{at_seven} --spare \"O'Neil\"", input: morning.replace("Marc", "O’Neil"))
    expect done == CommandResult { stdout: text_of(morning_plan).replace("Marc", "O’Neil") }
  })
}

test "an order runs across clinic spans, and leads to more the next day" with scenarios {
  later: List<(Text, Text)> = [("08 13:00", "08 22:30"), ("09 08:30", "09 12:00")]
  clinic = [session("08 08:30", "08 10:00"), session("08 10:00", "08 12:00")]
    + later.map(((from, to)) => session(from, to))
  shifts = [span("08 08:30", "08 12:00")] + later.map(((from, to)) => span(from, to))
  ann = nurse("Ann", shifts: shifts, callouts: [span("08 02:00", "08 03:00")])
  terms = agreement(rest_minutes: 660, window_minutes: 900, break_minutes: 60)
  expect_output(at_seven, roster_text(clinic, [ann], terms), """
    Cover from 2027-01-08 07:00
      order in Ann 2027-01-08 08:30 to 12:00, longest rest 8h30
      order in Ann 2027-01-08 13:00 to 22:30, longest rest 5h30
      order in Ann 2027-01-09 08:30 to 12:00, longest rest 10h00
      closed 4h30 before, 0h00 after
      short 0h00 before, 0h00 after
      extra cost 990.00

    Clinic 2027-01-08 08:30 to 10:00: opens on time
      fully staffed

    Clinic 2027-01-08 10:00 to 12:00: opens on time
      fully staffed

    Clinic 2027-01-08 13:00 to 22:30: opens on time
      fully staffed

    Clinic 2027-01-09 08:30 to 12:00: opens on time
      fully staffed

    Ann
      Minimum for callout 2027-01-08 02:00 to 06:00
        callout 2027-01-08 02:00 to 03:00
      Shift 2027-01-08 08:30, longest rest 8h30: protected until 2027-01-09 23:00
      Shift 2027-01-09 08:30, longest rest 10h00: protected until 2027-01-09 23:00
      Worked before rest was complete 2027-01-08 08:30 to 12:00
      Worked before rest was complete 2027-01-08 13:00 to 22:30
      Worked before rest was complete 2027-01-09 08:30 to 12:00
      Callout pay   4h00  x 1.50   360.00
      Higher rate  16h30  x 2.00  1980.00
      Total                       2340.00
    """)
}

test "rested nurses who are available come first, and the cheaper before the other" with scenarios {
  nurses: List<Text> = [
    siasi(),
    nurse("Lise", wage: "62", shifts: [], available: [span("08 08:00", "08 18:00")]),
    nurse("Tom", wage: "50", shifts: [], available: [span("08 08:00", "08 10:00")]),
    nurse("Bo", wage: "40", shifts: []),
  ]

  expect_output(at_seven, roster_text([session("08 08:30", "08 17:00")], nurses), """
    Cover from 2027-01-08 07:00
      order in Tom 2027-01-08 08:30 to 10:00, longest rest 11h00
      order in Lise 2027-01-08 10:00 to 11:00, longest rest 11h00
      closed 2h30 before, 0h00 after
      short 0h00 before, 0h00 after
      extra cost 205.50

    Clinic 2027-01-08 08:30 to 17:00: opens on time
      fully staffed

    Siasi
      Minimum for phone advice 2027-01-07 22:10 to 22:40
        phone advice 2027-01-07 22:10 to 22:20
      Minimum for callout 2027-01-07 23:30 to 2027-01-08 03:30
        callout 2027-01-07 23:30 to 2027-01-08 00:15
        callout 2027-01-08 02:00 to 03:00
      Shift 2027-01-08 08:30, longest rest 5h30: protected until 2027-01-08 11:00
      Lost to rest 2027-01-08 08:30 to 11:00
      Callout pay  4h00  x 1.50  360.00
      Phone pay    0h30  x 1.00   30.00
      Rest pay     2h30  x 1.00  150.00
      Total                      540.00

    Lise
      Callout pay  1h00  x 1.50  93.00
      Total                      93.00

    Tom
      Callout pay  1h30  x 1.50  112.50
      Total                      112.50

    Bo
      Total      0.00
    """)
}

test "a nurse who is already in is kept, though another is cheaper and more rested" with scenarios {
  nurses = [
    nurse("Ann", wage: "50", shifts: [], available: [all_day]),
    nurse("Bea", shifts: [], ordered_in: [span("08 08:30", "08 10:00")], available: [all_day]),
  ]

  expect_output(at_seven, roster_text([session("08 08:30", "08 17:00")], nurses), """
    Cover from 2027-01-08 07:00
      order in Bea 2027-01-08 10:00 to 17:00, longest rest 9h30
      closed 7h00 before, 0h00 after
      short 0h00 before, 0h00 after
      extra cost 630.00

    Clinic 2027-01-08 08:30 to 17:00: opens on time
      fully staffed

    Ann
      Total      0.00

    Bea
      Callout pay  8h30  x 1.50  765.00
      Total                      765.00
    """)
}

test "nobody is ordered in until there are enough to open" with scenarios {
  clinic = session("08 08:30", "08 17:00", needs: 2, opens_with: 2)
  marc = nurse("Marc", wage: "55.5", callouts: [span("08 04:00", "08 09:30")])
  expect_output(at_seven, roster_text([clinic], [siasi(), marc]), """
    Cover from 2027-01-08 07:00
      order in Siasi 2027-01-08 09:30 to 17:00, longest rest 6h30
      order in Marc 2027-01-08 09:30 to 17:00, longest rest 5h30
      closed 8h30 before, 1h00 after
      short 0h00 before, 0h00 after
      extra cost 866.25

    Clinic 2027-01-08 08:30 to 17:00: opens late, at 2027-01-08 09:30
      closed 2027-01-08 08:30 to 09:30, with 0 of 2 nurses

    Siasi
      Minimum for phone advice 2027-01-07 22:10 to 22:40
        phone advice 2027-01-07 22:10 to 22:20
      Minimum for callout 2027-01-07 23:30 to 2027-01-08 03:30
        callout 2027-01-07 23:30 to 2027-01-08 00:15
        callout 2027-01-08 02:00 to 03:00
      Shift 2027-01-08 08:30, longest rest 5h30: protected until 2027-01-09 01:00
      Worked before rest was complete 2027-01-08 09:30 to 17:00
      Lost to rest 2027-01-08 08:30 to 09:30
      Callout pay  4h00  x 1.50   360.00
      Phone pay    0h30  x 1.00    30.00
      Higher rate  7h30  x 2.00   900.00
      Rest pay     1h00  x 1.00    60.00
      Total                      1350.00

    Marc
      Minimum for callout 2027-01-08 04:00 to 08:00
        callout 2027-01-08 04:00 to 09:30
      Shift 2027-01-08 08:30, longest rest 6h30: protected until 2027-01-09 01:00
      Worked before rest was complete 2027-01-08 08:30 to 17:00
      Callout pay  4h30  x 1.50   374.63
      Higher rate  8h30  x 2.00   943.50
      Total                      1318.13
    """)
}

test "a plan for a huge head count orders in all whom it can" with scenarios {
  nurses = [
    nurse("Ann", callouts: [span("08 02:00", "08 03:00")]),
    nurse("O’Neil", shifts: [], available: [all_day]),
  ]
  roster = roster_text([session("08 08:30", "08 17:00", needs: huge)], nurses)
  expect_output("{at_seven} --full --spare \"O'Neil\"", roster, """
    Cover from 2027-01-08 07:00
      order in Ann 2027-01-08 08:30 to 17:00, longest rest 5h30
      closed 2h30 before, 0h00 after
      short 6h00 before, 8h30 after
      extra cost 510.00

    Clinic 2027-01-08 08:30 to 17:00: opens on time
      short 2027-01-08 08:30 to 17:00, with 1 of 100,000,000,000,000,000 nurses

    Ann
      Minimum for callout 2027-01-08 02:00 to 06:00
        callout 2027-01-08 02:00 to 03:00
      Shift 2027-01-08 08:30, longest rest 5h30: protected until 2027-01-09 01:00
      Worked before rest was complete 2027-01-08 08:30 to 17:00
      Callout pay  4h00  x 1.50   360.00
      Higher rate  8h30  x 2.00  1020.00
      Total                      1380.00

    O’Neil
      Total      0.00
    """)
}

test "a plan orders in nobody if it takes a huge head count to open" with scenarios {
  clinic = session("08 08:30", "08 17:00", needs: huge, opens_with: huge)
  expect_output(
    at_seven,
    roster_text([clinic], [nurse("Ann", shifts: [], available: [all_day])]),
    """
      Cover from 2027-01-08 07:00
        no orders
        closed 8h30 before, 8h30 after
        short 0h00 before, 0h00 after
        extra cost 0.00

      Clinic 2027-01-08 08:30 to 17:00: can't open
        closed 2027-01-08 08:30 to 17:00, with 0 of 100,000,000,000,000,000 nurses

      Ann
        Total      0.00
      """,
  )
}

test "a callout's own minimum is paid under a plan" with scenarios {
  marc = nurse("Marc", wage: "55.5", callouts: [own_minimum("08 02:15", "08 04:00", "480")])
  siasi = nurse("Siasi", callouts: [own_minimum("08 02:50", "08 03:00", "60")])
  clinic = [session("08 08:30", "08 17:00", needs: 2)]
  expect_output(at_seven, roster_text(clinic, [marc, siasi]), """
    Cover from 2027-01-08 07:00
      order in Siasi 2027-01-08 08:30 to 12:00, longest rest 5h30
      closed 2h30 before, 0h00 after
      short 1h00 before, 8h30 after
      extra cost 210.00

    Clinic 2027-01-08 08:30 to 17:00: opens on time
      short 2027-01-08 08:30 to 17:00, with 1 of 2 nurses

    Marc
      Minimum for callout 2027-01-08 02:15 to 10:15
        callout 2027-01-08 02:15 to 04:00
      Shift 2027-01-08 08:30, longest rest 4h45: protected until 2027-01-08 12:00
      Lost to rest 2027-01-08 08:30 to 12:00
      Callout pay  8h00  x 1.50  666.00
      Rest pay     3h30  x 1.00  194.25
      Total                      860.25

    Siasi
      Minimum for callout 2027-01-08 02:50 to 03:50
        callout 2027-01-08 02:50 to 03:00
      Shift 2027-01-08 08:30, longest rest 5h30: protected until 2027-01-08 20:00
      Worked before rest was complete 2027-01-08 08:30 to 12:00
      Lost to rest 2027-01-08 12:00 to 17:00
      Callout pay  1h00  x 1.50   90.00
      Higher rate  3h30  x 2.00  420.00
      Rest pay     5h00  x 1.00  300.00
      Total                      810.00
    """)
}

test "a plan pays no minimum for a callout from the clinic" with scenarios {
  ann = nurse("Ann", callouts: [span("08 02:00", "08 03:00"), span("08 13:00", "08 13:30")])
  expect_output(at_seven, roster_text([session("08 08:30", "08 17:00")], [ann]), """
    Cover from 2027-01-08 07:00
      order in Ann 2027-01-08 08:30 to 13:00, longest rest 5h30
      order in Ann 2027-01-08 13:30 to 17:00, longest rest 5h30
      closed 3h00 before, 0h30 after
      short 0h00 before, 0h00 after
      extra cost 510.00

    Clinic 2027-01-08 08:30 to 17:00: opens on time
      closed 2027-01-08 13:00 to 13:30, with 0 of 1 nurse

    Ann
      Minimum for callout 2027-01-08 02:00 to 06:00
        callout 2027-01-08 02:00 to 03:00
      No minimum
        callout 2027-01-08 13:00 to 13:30
      Shift 2027-01-08 08:30, longest rest 5h30: protected until 2027-01-09 01:00
      Worked before rest was complete 2027-01-08 08:30 to 17:00
      Callout pay  4h00  x 1.50   360.00
      Higher rate  8h30  x 2.00  1020.00
      Total                      1380.00
    """)
}

test "a callout from the clinic has no minimum on a day off either" with scenarios {
  ann = nurse("Ann", shifts: [], callouts: [span("08 16:00", "08 16:30")], available: [all_day])
  expect_output(at_seven, roster_text([session("08 08:30", "08 17:00")], [ann]), """
    Cover from 2027-01-08 07:00
      order in Ann 2027-01-08 08:30 to 16:00, longest rest 11h00
      order in Ann 2027-01-08 16:30 to 17:00, longest rest 3h00
      closed 8h30 before, 0h30 after
      short 0h00 before, 0h00 after
      extra cost 405.00

    Clinic 2027-01-08 08:30 to 17:00: opens on time
      closed 2027-01-08 16:00 to 16:30, with 0 of 1 nurse

    Ann
      No minimum
        callout 2027-01-08 16:00 to 16:30
      Callout pay  8h30  x 1.50  765.00
      Total                      765.00
    """)
}

test "a plan pays the higher rate to a sleepless nurse on her day off" with scenarios {
  ann = nurse("Ann", shifts: [], callouts: [span("07 21:00", "08 08:00")], available: [all_day])
  expect_output(at_seven, roster_text([session("08 08:30", "08 17:00")], [ann]), """
    Cover from 2027-01-08 07:00
      order in Ann 2027-01-08 08:30 to 17:00, longest rest 0h30
      closed 8h30 before, 0h00 after
      short 0h00 before, 0h00 after
      extra cost 1020.00

    Clinic 2027-01-08 08:30 to 17:00: opens on time
      fully staffed

    Ann
      Minimum for callout 2027-01-07 21:00 to 2027-01-08 01:00
        callout 2027-01-07 21:00 to 2027-01-08 08:00
      Worked before rest was complete 2027-01-08 08:30 to 17:00
      Callout pay  11h00  x 1.50   990.00
      Higher rate   8h30  x 2.00  1020.00
      Total                       2010.00
    """)
}

test "an extra order can lower a nurse's pay, since her day then begins rested" with scenarios {
  ann = nurse(
    "Ann",
    shifts: [],
    callouts: [span("08 06:00", "08 07:00")],
    ordered_in: [span("08 13:00", "08 17:00")],
    available: [span("08 08:30", "08 09:00")],
  )
  expect_output(at_seven, roster_text([session("08 08:30", "08 17:00")], [ann]), """
    Cover from 2027-01-08 07:00
      order in Ann 2027-01-08 08:30 to 09:00, longest rest 8h30
      closed 4h30 before, 4h00 after
      short 0h00 before, 0h00 after
      extra cost -120.00

    Clinic 2027-01-08 08:30 to 17:00: opens on time
      closed 2027-01-08 09:00 to 13:00, with 0 of 1 nurse

    Ann
      Minimum for callout 2027-01-08 06:00 to 10:00
        callout 2027-01-08 06:00 to 07:00
      Callout pay  8h00  x 1.50  720.00
      Total                      720.00
    """)
}

test "a small saving has a minus sign, and a name can't add a line to the plan" with scenarios {
  // Two minutes at the callout rate come to 0.03, and take the place of a phone minimum of 0.30.
  ann = nurse(
    `Ann\nBo`,
    wage: "0.6",
    shifts: [],
    phone: [span("08 08:31", "08 08:32")],
    available: [span("08 08:30", "08 08:32")],
  )

  with_tool(() => {
    lines = run_command(
      at_seven,
      input: roster_text([session("08 08:30", "08 17:00")], [ann]),
    ).stdout
      .lines()
      .map(line => copy line)
    expect lines[1] == "  order in Ann\u{FFFD}Bo 2027-01-08 08:30 to 08:32, longest rest 11h00"
    expect lines[4] == "  extra cost -0.27"
  })
}
