// The clinic's hours, and its shortages.
import server/scenarios { CommandResult }
import ../main { expect_output, expect_refusal, run_edited, with_tool }
import ./roster_json { nurse, roster_text, session, span }

test "the report says whether the clinic can open" with scenarios {
  with_tool(() => {
    expect run_edited("08 12:00", "08 09:00").stdout
      .starts_with("Clinic 2027-01-08 08:30 to 09:00: can't open\n")
    expect run_edited(`"minutes": 480`, `"minutes": 240`).stdout
      .starts_with("Clinic 2027-01-08 08:30 to 12:00: opens on time\n  fully staffed\n")
  })
}

test "a day with three shortages lists them all" with scenarios {
  ann = nurse("Ann", callouts: [span("08 01:00", "08 02:00")])
  marc = nurse("Marc", callouts: [span("08 02:00", "08 03:00"), span("08 14:00", "08 15:00")])
  expect_output("", roster_text([session("08 08:30", "08 17:00", needs: 2)], [ann, marc]), """
    Clinic 2027-01-08 08:30 to 17:00: opens late, at 2027-01-08 10:00
      closed 2027-01-08 08:30 to 10:00, with 0 of 2 nurses
      short 2027-01-08 10:00 to 11:00, with 1 of 2 nurses
      short 2027-01-08 14:00 to 15:00, with 1 of 2 nurses

    Ann
      Minimum for callout 2027-01-08 01:00 to 05:00
        callout 2027-01-08 01:00 to 02:00
      Shift 2027-01-08 08:30, longest rest 6h30: protected until 2027-01-08 10:00
      Lost to rest 2027-01-08 08:30 to 10:00
      Callout pay  4h00  x 1.50  360.00
      Rest pay     1h30  x 1.00   90.00
      Total                      450.00

    Marc
      Minimum for callout 2027-01-08 02:00 to 06:00
        callout 2027-01-08 02:00 to 03:00
      No minimum
        callout 2027-01-08 14:00 to 15:00
      Shift 2027-01-08 08:30, longest rest 5h30: protected until 2027-01-08 11:00
      Lost to rest 2027-01-08 08:30 to 11:00
      Callout pay  4h00  x 1.50  360.00
      Rest pay     2h30  x 1.00  150.00
      Total                      510.00
    """)
}

test "busier hours can be a span of their own, as in the README" with scenarios {
  clinic: List<Text> = [
    session("08 08:30", "08 09:00"),
    session("08 09:00", "08 11:00", needs: 2),
    session("08 11:00", "08 17:00"),
  ]

  expect_output("", roster_text(clinic, [nurse("Ann")]), """
    Clinic 2027-01-08 08:30 to 09:00: opens on time
      fully staffed

    Clinic 2027-01-08 09:00 to 11:00: opens on time
      short 2027-01-08 09:00 to 11:00, with 1 of 2 nurses

    Clinic 2027-01-08 11:00 to 17:00: opens on time
      fully staffed

    Ann
      Shift 2027-01-08 08:30, longest rest 11h00: rested
      Total      0.00
    """)
}

test "clinic spans that overlap are refused, with their places" with scenarios {
  clinic: List<Text> = [
    session("08 08:30", "08 17:00"),
    session("09 08:30", "09 17:00"),
    session("08 09:00", "08 11:00"),
  ]

  expect_refusal(
    roster_text(clinic, [nurse("Ann")]),
    "clinic[0] and clinic[2] overlap. Write the hours that they share as a span of their own, with all the nurses that it needs",
  )
}

test "clinic hours that can't be shown as given are refused" with scenarios {
  with_tool(() => {
    refusal = CommandResult {
      exit_code: 1,
      stderr: "callouts: the clinic's hours go outside the years 1 to 9998\n",
    }

    expect run_edited("2027-01-08 12:00", "9999-12-31 23:59") == refusal
    expect run_edited(`  { "from": "2027-01-08 08:30"`, `{ "from": "0000-01-01 00:00Z"`) == refusal
  })
}
