// These tests run the real main on a simulated machine.
import server/scenarios { CommandResult, run_command, start_command }
import ./roster_json { agreement, all_day, nurse, own_minimum, roster_text, session, span }

const example: [u8] = embed "../examples/night.json"
const example_report: [u8] = embed "../examples/night.txt"
const morning: [u8] = embed "../examples/morning.json"
const morning_plan: [u8] = embed "../examples/morning.txt"
const two_days: [u8] = embed "../examples/two-days.json"
const two_days_report: [u8] = embed "../examples/two-days.txt"

fn text_of(bytes: [u8]) -> Text { bytes.utf8() else panic("the examples are text") }

fn with_tool(scene: fn()) {
  scenarios.run(main, autostart: false, files: [("in", text_of(example))], scene)
}

fn run_edited(before: Str, after: Str) -> CommandResult {
  run_command("", input: text_of(example).replace(before, after))
}

const at_seven = `--cover "2027-01-08 07:00"`
const huge = 100_000_000_000_000_000

fn expect_output(arguments: Str, roster: Str, expected: Str) {
  with_tool(() => {
    expect run_command(arguments, input: roster) == CommandResult { stdout: "{expected}\n" }
  })
}

fn expect_refusal(roster: Str, reason: Str) {
  with_tool(() => {
    expect run_command("", input: roster)
      == CommandResult { exit_code: 1, stderr: "callouts: {reason}\n" }
  })
}

fn call_at_lunch(terms: Str) -> Text {
  shifts = [span("08 08:30", "08 12:00"), span("08 13:00", "08 17:00")]
  roster_text(
    [session("08 08:30", "08 12:00"), session("08 13:00", "08 17:00")],
    [nurse("Ann", shifts: shifts, phone: [span("08 12:20", "08 12:25")])],
    terms,
  )
}

fn siasi() -> Text {
  callouts = [span("07 23:30", "08 00:15"), span("08 02:00", "08 03:00")]
  nurse("Siasi", callouts: callouts, phone: [span("07 22:10", "07 22:20")])
}

fn with_own_minimum(minimum: Str) -> Text {
  roster_text([], [nurse("Siasi", callouts: [own_minimum("08 01:00", "08 02:00", minimum)])])
}

test "the example, from a file or from standard input" with scenarios {
  with_tool(() => {
    expected = CommandResult { stdout: text_of(example_report) }
    expect run_command("in") == expected
    expect run_command(each("", "-"), input: text_of(example)) == expected
  })
}

test "a clock change, a short turnaround, a split shift and calls with no minimum" with scenarios {
  with_tool(() => {
    expect run_command("", input: text_of(two_days))
      == CommandResult { stdout: text_of(two_days_report) }
  })
}

test "the report says whether the clinic can open" with scenarios {
  with_tool(() => {
    expect run_edited("08 12:00", "08 09:00").stdout
      .starts_with("Clinic 2027-01-08 08:30 to 09:00: can't open\n")
    expect run_edited(`"minutes": 480`, `"minutes": 240`).stdout
      .starts_with("Clinic 2027-01-08 08:30 to 12:00: opens on time\n  fully staffed\n")
  })
}

test "the report shows a single minute, and every stretch of unrested work" with scenarios {
  with_tool(() => {
    one_minute = `{ "from": "2027-01-08 08:31", "to": "2027-01-08 08:32" }`
    twice = run_edited(`"ordered_in": [`, "\"ordered_in\": [{one_minute},").stdout
    expect twice.starts_with("Clinic 2027-01-08 08:30 to 12:00: opens late, at 2027-01-08 08:31\n")
    expect twice.contains("  Worked before rest was complete 2027-01-08 08:31 to 08:32\n")
    expect twice.contains("  Worked before rest was complete 2027-01-08 09:30 to 13:00\n")

    once = run_edited(`"hourly_wage": 60`, "\"hourly_wage\": 0.01, \"ordered_in\": [{one_minute}]")
    expect once.stdout.contains("  Higher rate  0h01  x 2.00  0.00\n")
  })
}

test "an empty list of spans is the same as one that's left out" with scenarios {
  with_tool(() => {
    expected = CommandResult { stdout: text_of(example_report) }
    expect run_edited(`"Siasi",`, `"Siasi", "ordered_in": [], "available": [],`) == expected
    expect run_edited(`"Marc",`, `"Marc", "phone": [],`) == expected
  })

  ann = `{ "name": "Ann", "hourly_wage": 60, "shifts": [], "callouts": [] }`
  expect_output("", roster_text([], [ann]), "Ann\n  Total      0.00")
}

test "a name can't add a line to the report" with scenarios {
  with_tool(() => {
    expect run_edited("Marc", `Marc\nTotal`).stdout.contains("\nMarc\u{FFFD}Total\n")
  })
}

test "a mistake in the roster exits with 1, and a missing file with 2" with scenarios {
  with_tool(() => {
    expect run_edited("Marc", "Siasi")
      == CommandResult { exit_code: 1, stderr: "callouts: two nurses are named Siasi\n" }
    expect run_edited("08 04:00", "08 02:15") == CommandResult {
      exit_code: 1,
      stderr: "callouts: nurses[1].callouts[0]: must end after it begins\n",
    }

    expect run_command("x")
      == CommandResult { exit_code: 2, stderr: "callouts: \"x\": no such file or folder\n" }
  })
}

test "a roster that can't be priced is refused, with the reason" with scenarios {
  with_tool(() => {
    (before, after, reason) = each(
      (
        `"higher_rate": 2`,
        `"higher_rate": 1`,
        "higher_rate can't be less than 1, the callout rate or the phone rate",
      ),
      (
        "2027-01-08 13:00",
        "9999-01-08 13:00",
        "Marc's times, with their rest and minimums, go outside the years 1 to 9998",
      ),
      (`"higher_rate": 2`, `"higher_rate": 900000000000000`, "Marc's pay is too large to work out"),
    )

    expect run_edited(before, after)
      == CommandResult { exit_code: 1, stderr: "callouts: {reason}\n" }
  })
}

test "clinic hours that can't be shown as given are refused" with scenarios {
  with_tool(() => {
    refusal = CommandResult {
      exit_code: 1,
      stderr: "callouts: the clinic's hours go outside the years 1 to 9998\n",
    }

    expect run_edited("2027-01-08 12:00", "9999-12-31 23:59") == refusal
    expect run_edited(`  { "from": "2027-01-08 08:30"`, `{ "from": "0000-01-01 00:00Z"`) == refusal
  })
}

test "a split shift is refused without break_minutes" with scenarios {
  expect_refusal(
    call_at_lunch(agreement()),
    "Ann's gap between shifts, 2027-01-08 12:00 to 13:00, could be a break or a short night. Set agreement.rest.break_minutes to the longest break in a working day, or to 0 if there's none",
  )
}

test "with break_minutes, a call at lunch only earns its minimum" with scenarios {
  expect_output("", call_at_lunch(agreement(break_minutes: 60)), """
    Clinic 2027-01-08 08:30 to 12:00: opens on time
      fully staffed

    Clinic 2027-01-08 13:00 to 17:00: opens on time
      fully staffed

    Ann
      Minimum for phone advice 2027-01-08 12:20 to 12:50
        phone advice 2027-01-08 12:20 to 12:25
      Shift 2027-01-08 08:30, longest rest 11h00: rested
      Phone pay  0h30  x 1.00  30.00
      Total                    30.00
    """)
}

test "with a break_minutes of 0, a short gap is a short night" with scenarios {
  ann = nurse("Ann", shifts: [span("07 15:00", "07 23:00"), span("08 06:00", "08 14:00")])
  roster = roster_text([session("08 06:00", "08 14:00")], [ann], agreement(break_minutes: 0))
  expect_output("", roster, """
    Clinic 2027-01-08 06:00 to 14:00: opens on time
      fully staffed

    Ann
      Shift 2027-01-07 15:00, longest rest 11h00: rested
      Shift 2027-01-08 06:00, longest rest 7h00: not delayed, but the roster leaves too little rest
      Total      0.00
    """)
}

test "spans that touch, and a gap of a whole rest, are accepted" with scenarios {
  shifts = [
    span("08 12:00", "08 17:00"),
    span("07 16:00", "08 00:30"),
    span("08 08:30", "08 12:00"),
  ]
  expect_output(
    "",
    roster_text(
      [session("08 12:00", "08 17:00"), session("08 08:30", "08 12:00")],
      [nurse("Ann", shifts: shifts)],
    ),
    """
      Clinic 2027-01-08 12:00 to 17:00: opens on time
        fully staffed

      Clinic 2027-01-08 08:30 to 12:00: opens on time
        fully staffed

      Ann
        Shift 2027-01-07 16:00, longest rest 11h00: rested
        Shift 2027-01-08 08:30, longest rest 8h00: rested
        Total      0.00
      """,
  )
}

test "clinic spans that overlap are refused, with their places" with scenarios {
  clinic: List<Text> = [
    session("08 08:30", "08 17:00"),
    session("09 08:30", "09 17:00"),
    session("08 09:00", "08 11:00"),
  ]

  expect_refusal(
    roster_text(clinic, [nurse("Ann")]),
    "clinic[0] and clinic[2] overlap. Write the hours that they share as a span of their own, with all the nurses that it needs",
  )
}

test "busier hours can be a span of their own, as in the README" with scenarios {
  clinic: List<Text> = [
    session("08 08:30", "08 09:00"),
    session("08 09:00", "08 11:00", needs: 2),
    session("08 11:00", "08 17:00"),
  ]

  expect_output("", roster_text(clinic, [nurse("Ann")]), """
    Clinic 2027-01-08 08:30 to 09:00: opens on time
      fully staffed

    Clinic 2027-01-08 09:00 to 11:00: opens on time
      short 2027-01-08 09:00 to 11:00, with 1 of 2 nurses

    Clinic 2027-01-08 11:00 to 17:00: opens on time
      fully staffed

    Ann
      Shift 2027-01-08 08:30, longest rest 11h00: rested
      Total      0.00
    """)
}

test "a night with three minimums lists them all" with scenarios {
  ann = nurse(
    "Ann",
    callouts: [span("07 19:00", "07 19:30"), span("07 23:30", "08 00:15")],
    phone: [span("07 18:00", "07 18:10")],
  )

  expect_output("", roster_text([session("08 08:30", "08 17:00")], [ann]), """
    Clinic 2027-01-08 08:30 to 17:00: opens on time
      fully staffed

    Ann
      Minimum for phone advice 2027-01-07 18:00 to 18:30
        phone advice 2027-01-07 18:00 to 18:10
      Minimum for callout 2027-01-07 19:00 to 23:00
        callout 2027-01-07 19:00 to 19:30
      Minimum for callout 2027-01-07 23:30 to 2027-01-08 03:30
        callout 2027-01-07 23:30 to 2027-01-08 00:15
      Shift 2027-01-08 08:30, longest rest 8h15: rested
      Callout pay  8h00  x 1.50  720.00
      Phone pay    0h30  x 1.00   30.00
      Total                      750.00
    """)
}

test "a day with three shortages lists them all" with scenarios {
  ann = nurse("Ann", callouts: [span("08 01:00", "08 02:00")])
  marc = nurse("Marc", callouts: [span("08 02:00", "08 03:00"), span("08 14:00", "08 15:00")])
  expect_output("", roster_text([session("08 08:30", "08 17:00", needs: 2)], [ann, marc]), """
    Clinic 2027-01-08 08:30 to 17:00: opens late, at 2027-01-08 10:00
      closed 2027-01-08 08:30 to 10:00, with 0 of 2 nurses
      short 2027-01-08 10:00 to 11:00, with 1 of 2 nurses
      short 2027-01-08 14:00 to 15:00, with 1 of 2 nurses

    Ann
      Minimum for callout 2027-01-08 01:00 to 05:00
        callout 2027-01-08 01:00 to 02:00
      Shift 2027-01-08 08:30, longest rest 6h30: protected until 2027-01-08 10:00
      Lost to rest 2027-01-08 08:30 to 10:00
      Callout pay  4h00  x 1.50  360.00
      Rest pay     1h30  x 1.00   90.00
      Total                      450.00

    Marc
      Minimum for callout 2027-01-08 02:00 to 06:00
        callout 2027-01-08 02:00 to 03:00
      No minimum
        callout 2027-01-08 14:00 to 15:00
      Shift 2027-01-08 08:30, longest rest 5h30: protected until 2027-01-08 11:00
      Lost to rest 2027-01-08 08:30 to 11:00
      Callout pay  4h00  x 1.50  360.00
      Rest pay     2h30  x 1.00  150.00
      Total                      510.00
    """)
}

test "a 26-hour medevac is shown as 26 hours" with scenarios {
  ann = nurse("Ann", shifts: [span("11 08:30", "11 17:00")], callouts: [
    span("09 10:00", "10 12:00"),
  ])
  expect_output("", roster_text([], [ann]), """
    Ann
      Minimum for callout 2027-01-09 10:00 to 14:00
        callout 2027-01-09 10:00 to 2027-01-10 12:00
      Shift 2027-01-11 08:30, longest rest 11h00: rested
      Callout pay  26h00  x 1.50  2340.00
      Total                       2340.00
    """)
}

test "being available changes no report, and its spans are checked like any others" with scenarios {
  with_available = text_of(example)
    .replace(`"ordered_in"`, "\"available\": [{span("07 18:00", "09 18:00")}], \"ordered_in\"")
  expect_output("", with_available, text_of(example_report).trim_end())
  expect_refusal(
    with_available.replace("09 18:00", "07 18:00"),
    "nurses[1].available[0]: must end after it begins",
  )

  expect_refusal(
    with_available.replace("2027-01-09 18:00", "9999-01-09 18:00"),
    "Marc's times, with their rest and minimums, go outside the years 1 to 9998",
  )
}

test "the morning in the README is covered by the better rested nurse" with scenarios {
  expect_output(at_seven, text_of(morning), text_of(morning_plan).trim_end())
}

test "with --full, both nurses are kept all day" with scenarios {
  expect_output("{at_seven} --full", text_of(morning), """
    Cover from 2027-01-08 07:00
      order in Marc 2027-01-08 08:30 to 17:00, longest rest 4h45
      order in Siasi 2027-01-08 08:30 to 17:00, longest rest 5h30
      closed 2h30 before, 0h00 after
      short 1h00 before, 0h00 after
      extra cost 981.75

    Clinic 2027-01-08 08:30 to 17:00: opens on time
      fully staffed

    Marc
      Minimum for callout 2027-01-08 02:15 to 06:15
        callout 2027-01-08 02:15 to 04:00
      Shift 2027-01-08 08:30, longest rest 4h45: protected until 2027-01-09 01:00
      Worked before rest was complete 2027-01-08 08:30 to 17:00
      Callout pay  4h00  x 1.50   333.00
      Higher rate  8h30  x 2.00   943.50
      Total                      1276.50

    Siasi
      Minimum for phone advice 2027-01-07 22:10 to 22:40
        phone advice 2027-01-07 22:10 to 22:20
      Minimum for callout 2027-01-07 23:30 to 2027-01-08 03:30
        callout 2027-01-07 23:30 to 2027-01-08 00:15
        callout 2027-01-08 02:00 to 03:00
      Shift 2027-01-08 08:30, longest rest 5h30: protected until 2027-01-09 01:00
      Worked before rest was complete 2027-01-08 08:30 to 17:00
      Callout pay  4h00  x 1.50   360.00
      Phone pay    0h30  x 1.00    30.00
      Higher rate  8h30  x 2.00  1020.00
      Total                      1410.00
    """)
}

test "a plan can begin partway through the morning, and spare a nurse" with scenarios {
  expect_output(`--cover "2027-01-08 09:05" --spare siasi`, text_of(morning), """
    Cover from 2027-01-08 09:05
      order in Marc 2027-01-08 09:05 to 11:00, longest rest 5h05
      closed 1h55 before, 0h00 after
      short 1h00 before, 7h55 after
      extra cost 106.38

    Clinic 2027-01-08 08:30 to 17:00: opens late, at 2027-01-08 09:05
      closed 2027-01-08 08:30 to 09:05, with 0 of 2 nurses
      short 2027-01-08 09:05 to 17:00, with 1 of 2 nurses

    Marc
      Minimum for callout 2027-01-08 02:15 to 06:15
        callout 2027-01-08 02:15 to 04:00
      Shift 2027-01-08 08:30, longest rest 4h45: protected until 2027-01-08 19:00
      Worked before rest was complete 2027-01-08 09:05 to 11:00
      Lost to rest 2027-01-08 08:30 to 09:05
      Lost to rest 2027-01-08 11:00 to 17:00
      Callout pay  4h00  x 1.50  333.00
      Higher rate  1h55  x 2.00  212.75
      Rest pay     6h35  x 1.00  365.38
      Total                      911.13

    Siasi
      Minimum for phone advice 2027-01-07 22:10 to 22:40
        phone advice 2027-01-07 22:10 to 22:20
      Minimum for callout 2027-01-07 23:30 to 2027-01-08 03:30
        callout 2027-01-07 23:30 to 2027-01-08 00:15
        callout 2027-01-08 02:00 to 03:00
      Shift 2027-01-08 08:30, longest rest 5h30: protected until 2027-01-08 11:00
      Lost to rest 2027-01-08 08:30 to 11:00
      Callout pay  4h00  x 1.50  360.00
      Phone pay    0h30  x 1.00   30.00
      Rest pay     2h30  x 1.00  150.00
      Total                      540.00
    """)
}

test "with everyone spared, there are no orders" with scenarios {
  expect_output("{at_seven} --spare Marc --spare Siasi", text_of(morning), """
    Cover from 2027-01-08 07:00
      no orders
      closed 2h30 before, 2h30 after
      short 1h00 before, 1h00 after
      extra cost 0.00

    Clinic 2027-01-08 08:30 to 17:00: opens late, at 2027-01-08 11:00
      closed 2027-01-08 08:30 to 11:00, with 0 of 2 nurses
      short 2027-01-08 11:00 to 12:00, with 1 of 2 nurses

    Marc
      Minimum for callout 2027-01-08 02:15 to 06:15
        callout 2027-01-08 02:15 to 04:00
      Shift 2027-01-08 08:30, longest rest 4h45: protected until 2027-01-08 12:00
      Lost to rest 2027-01-08 08:30 to 12:00
      Callout pay  4h00  x 1.50  333.00
      Rest pay     3h30  x 1.00  194.25
      Total                      527.25

    Siasi
      Minimum for phone advice 2027-01-07 22:10 to 22:40
        phone advice 2027-01-07 22:10 to 22:20
      Minimum for callout 2027-01-07 23:30 to 2027-01-08 03:30
        callout 2027-01-07 23:30 to 2027-01-08 00:15
        callout 2027-01-08 02:00 to 03:00
      Shift 2027-01-08 08:30, longest rest 5h30: protected until 2027-01-08 11:00
      Lost to rest 2027-01-08 08:30 to 11:00
      Callout pay  4h00  x 1.50  360.00
      Phone pay    0h30  x 1.00   30.00
      Rest pay     2h30  x 1.00  150.00
      Total                      540.00
    """)
}

test "an order runs across clinic spans, and leads to more the next day" with scenarios {
  later: List<(Text, Text)> = [("08 13:00", "08 22:30"), ("09 08:30", "09 12:00")]
  clinic = [session("08 08:30", "08 10:00"), session("08 10:00", "08 12:00")]
    + later.map(((from, to)) => session(from, to))
  shifts = [span("08 08:30", "08 12:00")] + later.map(((from, to)) => span(from, to))
  ann = nurse("Ann", shifts: shifts, callouts: [span("08 02:00", "08 03:00")])
  terms = agreement(rest_minutes: 660, window_minutes: 900, break_minutes: 60)
  expect_output(at_seven, roster_text(clinic, [ann], terms), """
    Cover from 2027-01-08 07:00
      order in Ann 2027-01-08 08:30 to 12:00, longest rest 8h30
      order in Ann 2027-01-08 13:00 to 22:30, longest rest 5h30
      order in Ann 2027-01-09 08:30 to 12:00, longest rest 10h00
      closed 4h30 before, 0h00 after
      short 0h00 before, 0h00 after
      extra cost 990.00

    Clinic 2027-01-08 08:30 to 10:00: opens on time
      fully staffed

    Clinic 2027-01-08 10:00 to 12:00: opens on time
      fully staffed

    Clinic 2027-01-08 13:00 to 22:30: opens on time
      fully staffed

    Clinic 2027-01-09 08:30 to 12:00: opens on time
      fully staffed

    Ann
      Minimum for callout 2027-01-08 02:00 to 06:00
        callout 2027-01-08 02:00 to 03:00
      Shift 2027-01-08 08:30, longest rest 8h30: protected until 2027-01-09 23:00
      Shift 2027-01-09 08:30, longest rest 10h00: protected until 2027-01-09 23:00
      Worked before rest was complete 2027-01-08 08:30 to 12:00
      Worked before rest was complete 2027-01-08 13:00 to 22:30
      Worked before rest was complete 2027-01-09 08:30 to 12:00
      Callout pay   4h00  x 1.50   360.00
      Higher rate  16h30  x 2.00  1980.00
      Total                       2340.00
    """)
}

test "rested nurses who are available come first, and the cheaper before the other" with scenarios {
  nurses: List<Text> = [
    siasi(),
    nurse("Lise", wage: "62", shifts: [], available: [span("08 08:00", "08 18:00")]),
    nurse("Tom", wage: "50", shifts: [], available: [span("08 08:00", "08 10:00")]),
    nurse("Bo", wage: "40", shifts: []),
  ]

  expect_output(at_seven, roster_text([session("08 08:30", "08 17:00")], nurses), """
    Cover from 2027-01-08 07:00
      order in Tom 2027-01-08 08:30 to 10:00, longest rest 11h00
      order in Lise 2027-01-08 10:00 to 11:00, longest rest 11h00
      closed 2h30 before, 0h00 after
      short 0h00 before, 0h00 after
      extra cost 205.50

    Clinic 2027-01-08 08:30 to 17:00: opens on time
      fully staffed

    Siasi
      Minimum for phone advice 2027-01-07 22:10 to 22:40
        phone advice 2027-01-07 22:10 to 22:20
      Minimum for callout 2027-01-07 23:30 to 2027-01-08 03:30
        callout 2027-01-07 23:30 to 2027-01-08 00:15
        callout 2027-01-08 02:00 to 03:00
      Shift 2027-01-08 08:30, longest rest 5h30: protected until 2027-01-08 11:00
      Lost to rest 2027-01-08 08:30 to 11:00
      Callout pay  4h00  x 1.50  360.00
      Phone pay    0h30  x 1.00   30.00
      Rest pay     2h30  x 1.00  150.00
      Total                      540.00

    Lise
      Callout pay  1h00  x 1.50  93.00
      Total                      93.00

    Tom
      Callout pay  1h30  x 1.50  112.50
      Total                      112.50

    Bo
      Total      0.00
    """)
}

test "nobody is ordered in until there are enough to open" with scenarios {
  clinic = session("08 08:30", "08 17:00", needs: 2, opens_with: 2)
  marc = nurse("Marc", wage: "55.5", callouts: [span("08 04:00", "08 09:30")])
  expect_output(at_seven, roster_text([clinic], [siasi(), marc]), """
    Cover from 2027-01-08 07:00
      order in Siasi 2027-01-08 09:30 to 17:00, longest rest 6h30
      order in Marc 2027-01-08 09:30 to 17:00, longest rest 5h30
      closed 8h30 before, 1h00 after
      short 0h00 before, 0h00 after
      extra cost 866.25

    Clinic 2027-01-08 08:30 to 17:00: opens late, at 2027-01-08 09:30
      closed 2027-01-08 08:30 to 09:30, with 0 of 2 nurses

    Siasi
      Minimum for phone advice 2027-01-07 22:10 to 22:40
        phone advice 2027-01-07 22:10 to 22:20
      Minimum for callout 2027-01-07 23:30 to 2027-01-08 03:30
        callout 2027-01-07 23:30 to 2027-01-08 00:15
        callout 2027-01-08 02:00 to 03:00
      Shift 2027-01-08 08:30, longest rest 5h30: protected until 2027-01-09 01:00
      Worked before rest was complete 2027-01-08 09:30 to 17:00
      Lost to rest 2027-01-08 08:30 to 09:30
      Callout pay  4h00  x 1.50   360.00
      Phone pay    0h30  x 1.00    30.00
      Higher rate  7h30  x 2.00   900.00
      Rest pay     1h00  x 1.00    60.00
      Total                      1350.00

    Marc
      Minimum for callout 2027-01-08 04:00 to 08:00
        callout 2027-01-08 04:00 to 09:30
      Shift 2027-01-08 08:30, longest rest 6h30: protected until 2027-01-09 01:00
      Worked before rest was complete 2027-01-08 08:30 to 17:00
      Callout pay  4h30  x 1.50   374.63
      Higher rate  8h30  x 2.00   943.50
      Total                      1318.13
    """)
}

test "a bad time, an unknown name or an option without --cover exits with 2" with scenarios {
  with_tool(() => {
    (arguments, reason) = each(
      ("{at_seven} --spare Marcel", "--spare: no nurse is named Marcel"),
      ("--cover 7am", `--cover: "7am" isn't a time like 2027-01-08 08:30`),
      (
        `--cover "2027-03-14 02:30"`,
        `--cover: "2027-03-14 02:30" never happens, because the clocks go forward`,
      ),
      (`--cover "9999-12-31 23:59"`, `--cover: "9999-12-31 23:59" is outside the years 1 to 9998`),
      ("--full", "--full needs --cover (see --help)"),
      ("--spare Marc", "--spare needs --cover (see --help)"),
    )

    expect run_command(arguments, input: morning)
      == CommandResult { exit_code: 2, stderr: "callouts: {reason}\n" }
  })
}

test "a mistake in the roster still exits with 1 under --cover" with scenarios {
  with_tool(() => {
    expect run_command(at_seven, input: morning.replace("Marc", "Siasi"))
      == CommandResult { exit_code: 1, stderr: "callouts: two nurses are named Siasi\n" }
  })
}

test "a small saving has a minus sign, and a name can't add a line to the plan" with scenarios {
  // Two minutes at the callout rate come to 0.03, and take the place of a phone minimum of 0.30.
  ann = nurse(
    `Ann\nBo`,
    wage: "0.6",
    shifts: [],
    phone: [span("08 08:31", "08 08:32")],
    available: [span("08 08:30", "08 08:32")],
  )

  with_tool(() => {
    lines = run_command(
      at_seven,
      input: roster_text([session("08 08:30", "08 17:00")], [ann]),
    ).stdout
      .lines()
      .map(line => copy line)
    expect lines[1] == "  order in Ann\u{FFFD}Bo 2027-01-08 08:30 to 08:32, longest rest 11h00"
    expect lines[4] == "  extra cost -0.27"
  })
}

test "a callout's own minimum may be longer than the agreement's" with scenarios {
  siasi = nurse("Siasi", callouts: [own_minimum("07 22:00", "08 00:30", "360")])
  marc = nurse("Marc", wage: "55.5", callouts: [span("07 22:00", "08 00:30")])
  expect_output("", roster_text([], [siasi, marc]), """
    Siasi
      Minimum for callout 2027-01-07 22:00 to 2027-01-08 04:00
        callout 2027-01-07 22:00 to 2027-01-08 00:30
      Shift 2027-01-08 08:30, longest rest 8h00: rested
      Callout pay  6h00  x 1.50  540.00
      Total                      540.00

    Marc
      Minimum for callout 2027-01-07 22:00 to 2027-01-08 02:00
        callout 2027-01-07 22:00 to 2027-01-08 00:30
      Shift 2027-01-08 08:30, longest rest 8h00: rested
      Callout pay  4h00  x 1.50  333.00
      Total                      333.00
    """)
}

test "a shorter minimum leaves the nurse's rest as it was" with scenarios {
  siasi = nurse("Siasi", callouts: [own_minimum("08 01:00", "08 01:10", "60")])
  expect_output("", roster_text([session("08 08:30", "08 17:00")], [siasi]), """
    Clinic 2027-01-08 08:30 to 17:00: opens late, at 2027-01-08 09:10
      closed 2027-01-08 08:30 to 09:10, with 0 of 1 nurse

    Siasi
      Minimum for callout 2027-01-08 01:00 to 02:00
        callout 2027-01-08 01:00 to 01:10
      Shift 2027-01-08 08:30, longest rest 7h20: protected until 2027-01-08 09:10
      Lost to rest 2027-01-08 08:30 to 09:10
      Callout pay  1h00  x 1.50   90.00
      Rest pay     0h40  x 1.00   40.00
      Total                      130.00
    """)
}

test "calls after a shorter minimum start their own, and null is the agreement's" with scenarios {
  siasi = nurse(
    "Siasi",
    callouts: [
      own_minimum("07 19:00", "07 19:10", "60"),
      own_minimum("07 21:00", "07 21:45", "null"),
    ],
    phone: [span("07 20:15", "07 20:20")],
  )

  expect_output("", roster_text([], [siasi]), """
    Siasi
      Minimum for callout 2027-01-07 19:00 to 20:00
        callout 2027-01-07 19:00 to 19:10
      Minimum for phone advice 2027-01-07 20:15 to 20:45
        phone advice 2027-01-07 20:15 to 20:20
      Minimum for callout 2027-01-07 21:00 to 2027-01-08 01:00
        callout 2027-01-07 21:00 to 21:45
      Shift 2027-01-08 08:30, longest rest 10h45: rested
      Callout pay  5h00  x 1.50  450.00
      Phone pay    0h30  x 1.00   30.00
      Total                      480.00
    """)
}

test "a callout is paid as worked with a minimum of 0, past its minimum, or from work"
    with scenarios {
  siasi = nurse("Siasi", callouts: [own_minimum("07 20:00", "07 20:20", "0")])
  marc = nurse("Marc", wage: "55.5", callouts: [own_minimum("07 20:00", "07 21:30", "60")])
  ann = nurse("Ann", callouts: [own_minimum("08 16:30", "08 18:00", "360")])
  expect_output("", roster_text([], [siasi, marc, ann]), """
    Siasi
      No minimum
        callout 2027-01-07 20:00 to 20:20
      Shift 2027-01-08 08:30, longest rest 11h00: rested
      Callout pay  0h20  x 1.50  30.00
      Total                      30.00

    Marc
      Minimum for callout 2027-01-07 20:00 to 21:00
        callout 2027-01-07 20:00 to 21:30
      Shift 2027-01-08 08:30, longest rest 11h00: rested
      Callout pay  1h30  x 1.50  124.88
      Total                      124.88

    Ann
      No minimum
        callout 2027-01-08 16:30 to 18:00
      Shift 2027-01-08 08:30, longest rest 11h00: rested
      Callout pay  1h00  x 1.50  90.00
      Total                      90.00
    """)
}

test "a callout's own minimum is paid under a plan" with scenarios {
  marc = nurse("Marc", wage: "55.5", callouts: [own_minimum("08 02:15", "08 04:00", "480")])
  siasi = nurse("Siasi", callouts: [own_minimum("08 02:50", "08 03:00", "60")])
  clinic = [session("08 08:30", "08 17:00", needs: 2)]
  expect_output(at_seven, roster_text(clinic, [marc, siasi]), """
    Cover from 2027-01-08 07:00
      order in Siasi 2027-01-08 08:30 to 12:00, longest rest 5h30
      closed 2h30 before, 0h00 after
      short 1h00 before, 8h30 after
      extra cost 210.00

    Clinic 2027-01-08 08:30 to 17:00: opens on time
      short 2027-01-08 08:30 to 17:00, with 1 of 2 nurses

    Marc
      Minimum for callout 2027-01-08 02:15 to 10:15
        callout 2027-01-08 02:15 to 04:00
      Shift 2027-01-08 08:30, longest rest 4h45: protected until 2027-01-08 12:00
      Lost to rest 2027-01-08 08:30 to 12:00
      Callout pay  8h00  x 1.50  666.00
      Rest pay     3h30  x 1.00  194.25
      Total                      860.25

    Siasi
      Minimum for callout 2027-01-08 02:50 to 03:50
        callout 2027-01-08 02:50 to 03:00
      Shift 2027-01-08 08:30, longest rest 5h30: protected until 2027-01-08 20:00
      Worked before rest was complete 2027-01-08 08:30 to 12:00
      Lost to rest 2027-01-08 12:00 to 17:00
      Callout pay  1h00  x 1.50   90.00
      Higher rate  3h30  x 2.00  420.00
      Rest pay     5h00  x 1.00  300.00
      Total                      810.00
    """)
}

test "a minimum that isn't a whole number of 0 or more is refused, with its place" with scenarios {
  (minimum, reason) = each(
    ("-30", "must be at least 0"),
    ("1.5", "must be a whole number"),
    (`"60"`, "must be a whole number"),
    ("true", "must be a whole number"),
  )

  expect_refusal(with_own_minimum(minimum), "nurses[0].callouts[0].minimum_minutes: {reason}")
}

test "a minimum that runs past the year 9998 is refused" with scenarios {
  expect_refusal(
    with_own_minimum(each("4200000000", "9223372036854775807")),
    "Siasi's times, with their rest and minimums, go outside the years 1 to 9998",
  )
}

test "no other kind of span can have a minimum" with scenarios {
  entry = own_minimum("08 01:00", "08 01:10", "60")
  opening_hours =
    span("08 01:00", "08 01:10", `, "minimum_minutes": 60, "needs": 1, "opens_with": 1`)
  (place, roster) = each(
    ("nurses[0].phone", roster_text([], [nurse("Siasi", phone: [entry])])),
    ("nurses[0].ordered_in", roster_text([], [nurse("Siasi", ordered_in: [entry])])),
    ("nurses[0].available", roster_text([], [nurse("Siasi", available: [entry])])),
    ("nurses[0].shifts", roster_text([], [nurse("Siasi", shifts: [entry])])),
    ("clinic", roster_text([opening_hours], [])),
  )

  with_tool(() => {
    done = run_command("", input: roster)
    expect done.exit_code == 1 and done.stdout == ""
    expect done.stderr.starts_with("callouts: {place}[0].minimum_minutes: ")
    expect done.stderr.ends_with(" isn't allowed here\n")
  })
}

test "a plan pays no minimum for a callout from the clinic" with scenarios {
  ann = nurse("Ann", callouts: [span("08 02:00", "08 03:00"), span("08 13:00", "08 13:30")])
  expect_output(at_seven, roster_text([session("08 08:30", "08 17:00")], [ann]), """
    Cover from 2027-01-08 07:00
      order in Ann 2027-01-08 08:30 to 13:00, longest rest 5h30
      order in Ann 2027-01-08 13:30 to 17:00, longest rest 5h30
      closed 3h00 before, 0h30 after
      short 0h00 before, 0h00 after
      extra cost 510.00

    Clinic 2027-01-08 08:30 to 17:00: opens on time
      closed 2027-01-08 13:00 to 13:30, with 0 of 1 nurse

    Ann
      Minimum for callout 2027-01-08 02:00 to 06:00
        callout 2027-01-08 02:00 to 03:00
      No minimum
        callout 2027-01-08 13:00 to 13:30
      Shift 2027-01-08 08:30, longest rest 5h30: protected until 2027-01-09 01:00
      Worked before rest was complete 2027-01-08 08:30 to 17:00
      Callout pay  4h00  x 1.50   360.00
      Higher rate  8h30  x 2.00  1020.00
      Total                      1380.00
    """)
}

test "a callout from the clinic has no minimum on a day off either" with scenarios {
  ann = nurse("Ann", shifts: [], callouts: [span("08 16:00", "08 16:30")], available: [all_day])
  expect_output(at_seven, roster_text([session("08 08:30", "08 17:00")], [ann]), """
    Cover from 2027-01-08 07:00
      order in Ann 2027-01-08 08:30 to 16:00, longest rest 11h00
      order in Ann 2027-01-08 16:30 to 17:00, longest rest 3h00
      closed 8h30 before, 0h30 after
      short 0h00 before, 0h00 after
      extra cost 405.00

    Clinic 2027-01-08 08:30 to 17:00: opens on time
      closed 2027-01-08 16:00 to 16:30, with 0 of 1 nurse

    Ann
      No minimum
        callout 2027-01-08 16:00 to 16:30
      Callout pay  8h30  x 1.50  765.00
      Total                      765.00
    """)
}

test "a call as an order ends has no minimum, unless the shift ends too" with scenarios {
  night = span("08 02:00", "08 03:00")
  nurses = [
    nurse("Ann", callouts: [night, own_minimum("08 16:30", "08 17:30", "360")], ordered_in: [
      span("08 08:30", "08 16:30"),
    ]),
    nurse("Bea", callouts: [night, span("08 17:00", "08 18:00")], ordered_in: [all_day]),
    nurse("Cora", callouts: [night], phone: [span("08 12:00", "08 12:10")], ordered_in: [
      span("08 08:30", "08 12:00"),
    ]),
    nurse(
      "Dina",
      callouts: [night, span("08 09:00", "08 10:00")],
      phone: [span("08 08:50", "08 09:05")],
      ordered_in: [span("08 08:30", "08 08:55")],
    ),
  ]

  expect_output("", roster_text([], nurses), """
    Ann
      Minimum for callout 2027-01-08 02:00 to 06:00
        callout 2027-01-08 02:00 to 03:00
      No minimum
        callout 2027-01-08 16:30 to 17:30
      Shift 2027-01-08 08:30, longest rest 5h30: protected until 2027-01-09 01:30
      Worked before rest was complete 2027-01-08 08:30 to 17:30
      Callout pay  4h00  x 1.50   360.00
      Higher rate  9h00  x 2.00  1080.00
      Total                      1440.00

    Bea
      Minimum for callout 2027-01-08 02:00 to 06:00
        callout 2027-01-08 02:00 to 03:00
      Minimum for callout 2027-01-08 17:00 to 21:00
        callout 2027-01-08 17:00 to 18:00
      Shift 2027-01-08 08:30, longest rest 5h30: protected until 2027-01-09 02:00
      Worked before rest was complete 2027-01-08 08:30 to 18:00
      Callout pay  7h00  x 1.50   630.00
      Higher rate  9h30  x 2.00  1140.00
      Total                      1770.00

    Cora
      Minimum for callout 2027-01-08 02:00 to 06:00
        callout 2027-01-08 02:00 to 03:00
      No minimum
        phone advice 2027-01-08 12:00 to 12:10
      Shift 2027-01-08 08:30, longest rest 5h30: protected until 2027-01-08 20:10
      Worked before rest was complete 2027-01-08 08:30 to 12:10
      Lost to rest 2027-01-08 12:10 to 17:00
      Callout pay  4h00  x 1.50   360.00
      Higher rate  3h40  x 2.00   440.00
      Rest pay     4h50  x 1.00   290.00
      Total                      1090.00

    Dina
      Minimum for callout 2027-01-08 02:00 to 06:00
        callout 2027-01-08 02:00 to 03:00
      No minimum
        phone advice 2027-01-08 08:50 to 09:05
      Minimum for callout 2027-01-08 09:00 to 13:00
        callout 2027-01-08 09:00 to 10:00
      Shift 2027-01-08 08:30, longest rest 5h30: protected until 2027-01-08 18:00
      Worked before rest was complete 2027-01-08 08:30 to 10:00
      Lost to rest 2027-01-08 10:00 to 17:00
      Callout pay  8h00  x 1.50   720.00
      Higher rate  1h30  x 2.00   180.00
      Rest pay     7h00  x 1.00   420.00
      Total                      1320.00
    """)
}

test "a plan pays the higher rate to a sleepless nurse on her day off" with scenarios {
  ann = nurse("Ann", shifts: [], callouts: [span("07 21:00", "08 08:00")], available: [all_day])
  expect_output(at_seven, roster_text([session("08 08:30", "08 17:00")], [ann]), """
    Cover from 2027-01-08 07:00
      order in Ann 2027-01-08 08:30 to 17:00, longest rest 0h30
      closed 8h30 before, 0h00 after
      short 0h00 before, 0h00 after
      extra cost 1020.00

    Clinic 2027-01-08 08:30 to 17:00: opens on time
      fully staffed

    Ann
      Minimum for callout 2027-01-07 21:00 to 2027-01-08 01:00
        callout 2027-01-07 21:00 to 2027-01-08 08:00
      Worked before rest was complete 2027-01-08 08:30 to 17:00
      Callout pay  11h00  x 1.50   990.00
      Higher rate   8h30  x 2.00  1020.00
      Total                       2010.00
    """)
}

test "rest is judged before an order that begins a day, and before no other" with scenarios {
  first = span("08 08:30", "08 12:00")
  both = [first, span("08 13:00", "08 17:00")]
  nurses = [
    nurse("Ann", shifts: [], callouts: [span("07 23:30", "08 00:30")], ordered_in: both),
    nurse(
      "Bea",
      shifts: [],
      callouts: [span("07 23:30", "08 00:31"), span("08 20:00", "08 21:00")],
      ordered_in: both,
    ),
    nurse(
      "Cora",
      shifts: [],
      callouts: [span("08 02:00", "08 03:00"), span("08 07:30", "08 08:30")],
      ordered_in: [first],
    ),
    nurse("Dina", callouts: [span("08 18:00", "08 19:00")], ordered_in: [
      span("08 22:00", "08 23:00"),
    ]),
  ]

  expect_output("", roster_text([], nurses), """
    Ann
      Minimum for callout 2027-01-07 23:30 to 2027-01-08 03:30
        callout 2027-01-07 23:30 to 2027-01-08 00:30
      Callout pay  11h30  x 1.50  1035.00
      Total                       1035.00

    Bea
      Minimum for callout 2027-01-07 23:30 to 2027-01-08 03:30
        callout 2027-01-07 23:30 to 2027-01-08 00:31
      Minimum for callout 2027-01-08 20:00 to 2027-01-09 00:00
        callout 2027-01-08 20:00 to 21:00
      Worked before rest was complete 2027-01-08 08:30 to 12:00
      Worked before rest was complete 2027-01-08 13:00 to 17:00
      Worked before rest was complete 2027-01-08 20:00 to 21:00
      Callout pay  7h00  x 1.50   630.00
      Higher rate  8h30  x 2.00  1020.00
      Total                      1650.00

    Cora
      Minimum for callout 2027-01-08 02:00 to 06:00
        callout 2027-01-08 02:00 to 03:00
      Minimum for callout 2027-01-08 07:30 to 11:30
        callout 2027-01-08 07:30 to 08:30
      Worked before rest was complete 2027-01-08 08:30 to 12:00
      Callout pay  5h00  x 1.50  450.00
      Higher rate  3h30  x 2.00  420.00
      Total                      870.00

    Dina
      Minimum for callout 2027-01-08 18:00 to 22:00
        callout 2027-01-08 18:00 to 19:00
      Shift 2027-01-08 08:30, longest rest 11h00: rested
      Callout pay  5h00  x 1.50  450.00
      Total                      450.00
    """)
}

test "one nurse can't open a clinic that needs two, however her name is typed" with scenarios {
  again = each("Mary  Ann O’Neil", "Mary Ann O‘Neil", "Mary\u{A0}Ann O'Neil")
  clinic = session("08 08:30", "08 17:00", needs: 2, opens_with: 2)
  nurses = [nurse("Mary Ann O'Neil"), nurse(again)]
  expect_refusal(roster_text([clinic], nurses), "two nurses are named {again}")
}

test "--spare finds a name with either apostrophe, and it's printed as given" with scenarios {
  with_tool(() => {
    done = run_command("{at_seven} --spare \"O'Neil\"", input: morning.replace("Marc", "O’Neil"))
    expect done == CommandResult { stdout: text_of(morning_plan).replace("Marc", "O’Neil") }
  })
}

test "a plan for a huge head count orders in all whom it can" with scenarios {
  nurses = [
    nurse("Ann", callouts: [span("08 02:00", "08 03:00")]),
    nurse("O’Neil", shifts: [], available: [all_day]),
  ]
  roster = roster_text([session("08 08:30", "08 17:00", needs: huge)], nurses)
  expect_output("{at_seven} --full --spare \"O'Neil\"", roster, """
    Cover from 2027-01-08 07:00
      order in Ann 2027-01-08 08:30 to 17:00, longest rest 5h30
      closed 2h30 before, 0h00 after
      short 6h00 before, 8h30 after
      extra cost 510.00

    Clinic 2027-01-08 08:30 to 17:00: opens on time
      short 2027-01-08 08:30 to 17:00, with 1 of 100,000,000,000,000,000 nurses

    Ann
      Minimum for callout 2027-01-08 02:00 to 06:00
        callout 2027-01-08 02:00 to 03:00
      Shift 2027-01-08 08:30, longest rest 5h30: protected until 2027-01-09 01:00
      Worked before rest was complete 2027-01-08 08:30 to 17:00
      Callout pay  4h00  x 1.50   360.00
      Higher rate  8h30  x 2.00  1020.00
      Total                      1380.00

    O’Neil
      Total      0.00
    """)
}

test "a plan orders in nobody if it takes a huge head count to open" with scenarios {
  clinic = session("08 08:30", "08 17:00", needs: huge, opens_with: huge)
  expect_output(
    at_seven,
    roster_text([clinic], [nurse("Ann", shifts: [], available: [all_day])]),
    """
      Cover from 2027-01-08 07:00
        no orders
        closed 8h30 before, 8h30 after
        short 0h00 before, 0h00 after
        extra cost 0.00

      Clinic 2027-01-08 08:30 to 17:00: can't open
        closed 2027-01-08 08:30 to 17:00, with 0 of 100,000,000,000,000,000 nurses

      Ann
        Total      0.00
      """,
  )
}

test "a leap second or a nanosecond is refused, in a roster or after --cover" with scenarios {
  time = "08 02:00:{each("30", "60", "00.000000001")}"
  reason = "\"2027-01-{time}\" isn't a whole minute"
  roster = roster_text(
    [session("08 08:30", "08 17:00")],
    [nurse("Ann", callouts: [span(time, "08 03:00")])],
  )
  with_tool(() => {
    expect run_command("", input: roster)
      == CommandResult { exit_code: 1, stderr: "callouts: nurses[0].callouts[0].from: {reason}\n" }
    expect run_command("--cover \"2027-01-{time}\"", input: morning)
      == CommandResult { exit_code: 2, stderr: "callouts: --cover: {reason}\n" }
  })
}

// Changes one byte of the example, or truncates it there.
test "damaged input is reported on or refused, without a panic" (position: u16, new_byte: u8?) {
  var input = copy example
  index = Int(position) % input.size
  if new_byte is some(byte) { input[index] = byte } else { input.truncate(index) }
  station = roster_file.read(input) catch _ { return }
  outcome = callouts.assess(station.roster) catch _ { return }
  expect report.write(station.zone, outcome).contains("Total")

  plan = cover.plan(station.roster, orders.Request { from: calendar.from, aim: :full })
  expect report.write_plan(station.zone, plan).contains("extra cost")
}

test "a reader that goes away ends the tool with 141" with scenarios {
  with_tool(() => {
    process = start_command("in")
    process.close_output()
    expect process.wait_for_exit(1m) == 141
  })
}
