// Which calls start a minimum, and what they are paid.
import server/scenarios { run_command }
import ../main { expect_output, expect_refusal, with_tool }
import ./roster_json { agreement, all_day, nurse, own_minimum, roster_text, session, span }

fn with_own_minimum(minimum: Str) -> Text {
  roster_text([], [nurse("Siasi", callouts: [own_minimum("08 01:00", "08 02:00", minimum)])])
}

test "a night with three minimums lists them all" with scenarios {
  ann = nurse(
    "Ann",
    callouts: [span("07 19:00", "07 19:30"), span("07 23:30", "08 00:15")],
    phone: [span("07 18:00", "07 18:10")],
  )

  expect_output("", roster_text([session("08 08:30", "08 17:00")], [ann]), """
    Clinic 2027-01-08 08:30 to 17:00: opens on time
      fully staffed

    Ann
      Minimum for phone advice 2027-01-07 18:00 to 18:30
        phone advice 2027-01-07 18:00 to 18:10
      Minimum for callout 2027-01-07 19:00 to 23:00
        callout 2027-01-07 19:00 to 19:30
      Minimum for callout 2027-01-07 23:30 to 2027-01-08 03:30
        callout 2027-01-07 23:30 to 2027-01-08 00:15
      Shift 2027-01-08 08:30, longest rest 8h15: rested
      Callout pay  8h00  x 1.50  720.00
      Phone pay    0h30  x 1.00   30.00
      Total                      750.00
    """)
}

test "a 26-hour medevac is shown as 26 hours" with scenarios {
  ann = nurse("Ann", shifts: [span("11 08:30", "11 17:00")], callouts: [
    span("09 10:00", "10 12:00"),
  ])
  expect_output("", roster_text([], [ann]), """
    Ann
      Minimum for callout 2027-01-09 10:00 to 14:00
        callout 2027-01-09 10:00 to 2027-01-10 12:00
      Shift 2027-01-11 08:30, longest rest 11h00: rested
      Callout pay  26h00  x 1.50  2340.00
      Total                       2340.00
    """)
}

test "phone advice that isn't work breaks no rest, and can earn the better rate" with scenarios {
  advice = [span("08 04:00", "08 04:10"), span("08 09:00", "08 09:45")]
  ann = nurse("Ann", callouts: [span("08 02:00", "08 03:00")], phone: advice)
  terms = agreement(phone_is_work: false, phone_rate: "1.75")
  expect_output("", roster_text([session("08 08:30", "08 17:00")], [ann], terms), """
    Clinic 2027-01-08 08:30 to 17:00: opens late, at 2027-01-08 11:00
      closed 2027-01-08 08:30 to 11:00, with 0 of 1 nurse

    Ann
      Minimum for callout 2027-01-08 02:00 to 06:00
        callout 2027-01-08 02:00 to 03:00
        phone advice 2027-01-08 04:00 to 04:10
      Minimum for phone advice 2027-01-08 09:00 to 09:30
        phone advice 2027-01-08 09:00 to 09:45
      Shift 2027-01-08 08:30, longest rest 5h30: protected until 2027-01-08 11:00
      Lost to rest 2027-01-08 08:30 to 11:00
      Callout pay  3h50  x 1.50  345.00
      Phone pay    0h55  x 1.75   96.25
      Rest pay     2h30  x 1.00  150.00
      Total                      591.25
    """)
}

test "a callout's own minimum may be longer than the agreement's" with scenarios {
  siasi = nurse("Siasi", callouts: [own_minimum("07 22:00", "08 00:30", "360")])
  marc = nurse("Marc", wage: "55.5", callouts: [span("07 22:00", "08 00:30")])
  expect_output("", roster_text([], [siasi, marc]), """
    Siasi
      Minimum for callout 2027-01-07 22:00 to 2027-01-08 04:00
        callout 2027-01-07 22:00 to 2027-01-08 00:30
      Shift 2027-01-08 08:30, longest rest 8h00: rested
      Callout pay  6h00  x 1.50  540.00
      Total                      540.00

    Marc
      Minimum for callout 2027-01-07 22:00 to 2027-01-08 02:00
        callout 2027-01-07 22:00 to 2027-01-08 00:30
      Shift 2027-01-08 08:30, longest rest 8h00: rested
      Callout pay  4h00  x 1.50  333.00
      Total                      333.00
    """)
}

test "a shorter minimum leaves the nurse's rest as it was" with scenarios {
  siasi = nurse("Siasi", callouts: [own_minimum("08 01:00", "08 01:10", "60")])
  expect_output("", roster_text([session("08 08:30", "08 17:00")], [siasi]), """
    Clinic 2027-01-08 08:30 to 17:00: opens late, at 2027-01-08 09:10
      closed 2027-01-08 08:30 to 09:10, with 0 of 1 nurse

    Siasi
      Minimum for callout 2027-01-08 01:00 to 02:00
        callout 2027-01-08 01:00 to 01:10
      Shift 2027-01-08 08:30, longest rest 7h20: protected until 2027-01-08 09:10
      Lost to rest 2027-01-08 08:30 to 09:10
      Callout pay  1h00  x 1.50   90.00
      Rest pay     0h40  x 1.00   40.00
      Total                      130.00
    """)
}

test "calls after a shorter minimum start their own, and null is the agreement's" with scenarios {
  siasi = nurse(
    "Siasi",
    callouts: [
      own_minimum("07 19:00", "07 19:10", "60"),
      own_minimum("07 21:00", "07 21:45", "null"),
    ],
    phone: [span("07 20:15", "07 20:20")],
  )

  expect_output("", roster_text([], [siasi]), """
    Siasi
      Minimum for callout 2027-01-07 19:00 to 20:00
        callout 2027-01-07 19:00 to 19:10
      Minimum for phone advice 2027-01-07 20:15 to 20:45
        phone advice 2027-01-07 20:15 to 20:20
      Minimum for callout 2027-01-07 21:00 to 2027-01-08 01:00
        callout 2027-01-07 21:00 to 21:45
      Shift 2027-01-08 08:30, longest rest 10h45: rested
      Callout pay  5h00  x 1.50  450.00
      Phone pay    0h30  x 1.00   30.00
      Total                      480.00
    """)
}

test "a callout's own minimum counts in a tie, but not inside or straight after another"
    with scenarios {
  ann = nurse("Ann", callouts: [
    own_minimum("07 20:00", "07 20:10", "60"),
    own_minimum("07 20:00", "07 20:30", "360"),
  ])
  medevac = own_minimum("07 20:50", "07 22:00", "360")
  bea = nurse("Bea", callouts: [medevac, own_minimum("07 20:00", "07 20:10", "60")])
  cora = nurse("Cora", callouts: [own_minimum("07 19:30", "07 20:50", "60"), medevac])
  expect_output("", roster_text([], [ann, bea, cora]), """
    Ann
      Minimum for callout 2027-01-07 20:00 to 2027-01-08 02:00
        callout 2027-01-07 20:00 to 20:30
        callout 2027-01-07 20:00 to 20:10
      Shift 2027-01-08 08:30, longest rest 11h00: rested
      Callout pay  6h00  x 1.50  540.00
      Total                      540.00

    Bea
      Minimum for callout 2027-01-07 20:00 to 21:00
        callout 2027-01-07 20:00 to 20:10
        callout 2027-01-07 20:50 to 22:00
      Shift 2027-01-08 08:30, longest rest 10h30: rested
      Callout pay  2h00  x 1.50  180.00
      Total                      180.00

    Cora
      Minimum for callout 2027-01-07 19:30 to 20:30
        callout 2027-01-07 19:30 to 20:50
        callout 2027-01-07 20:50 to 22:00
      Shift 2027-01-08 08:30, longest rest 10h30: rested
      Callout pay  2h30  x 1.50  225.00
      Total                      225.00
    """)
}

test "a callout is paid as worked with a minimum of 0, past its minimum, or from work"
    with scenarios {
  siasi = nurse("Siasi", callouts: [own_minimum("07 20:00", "07 20:20", "0")])
  marc = nurse("Marc", wage: "55.5", callouts: [own_minimum("07 20:00", "07 21:30", "60")])
  ann = nurse("Ann", callouts: [own_minimum("08 16:30", "08 18:00", "360")])
  expect_output("", roster_text([], [siasi, marc, ann]), """
    Siasi
      No minimum
        callout 2027-01-07 20:00 to 20:20
      Shift 2027-01-08 08:30, longest rest 11h00: rested
      Callout pay  0h20  x 1.50  30.00
      Total                      30.00

    Marc
      Minimum for callout 2027-01-07 20:00 to 21:00
        callout 2027-01-07 20:00 to 21:30
      Shift 2027-01-08 08:30, longest rest 11h00: rested
      Callout pay  1h30  x 1.50  124.88
      Total                      124.88

    Ann
      No minimum
        callout 2027-01-08 16:30 to 18:00
      Shift 2027-01-08 08:30, longest rest 11h00: rested
      Callout pay  1h00  x 1.50  90.00
      Total                      90.00
    """)
}

test "a call as an order ends has no minimum, unless the shift ends too" with scenarios {
  night = span("08 02:00", "08 03:00")
  nurses = [
    nurse("Ann", callouts: [night, own_minimum("08 16:30", "08 17:30", "360")], ordered_in: [
      span("08 08:30", "08 16:30"),
    ]),
    nurse("Bea", callouts: [night, span("08 17:00", "08 18:00")], ordered_in: [all_day]),
    nurse("Cora", callouts: [night], phone: [span("08 12:00", "08 12:10")], ordered_in: [
      span("08 08:30", "08 12:00"),
    ]),
    nurse(
      "Dina",
      callouts: [night, span("08 09:00", "08 10:00")],
      phone: [span("08 08:50", "08 09:05")],
      ordered_in: [span("08 08:30", "08 08:55")],
    ),
  ]

  expect_output("", roster_text([], nurses), """
    Ann
      Minimum for callout 2027-01-08 02:00 to 06:00
        callout 2027-01-08 02:00 to 03:00
      No minimum
        callout 2027-01-08 16:30 to 17:30
      Shift 2027-01-08 08:30, longest rest 5h30: protected until 2027-01-09 01:30
      Worked before rest was complete 2027-01-08 08:30 to 17:30
      Callout pay  4h00  x 1.50   360.00
      Higher rate  9h00  x 2.00  1080.00
      Total                      1440.00

    Bea
      Minimum for callout 2027-01-08 02:00 to 06:00
        callout 2027-01-08 02:00 to 03:00
      Minimum for callout 2027-01-08 17:00 to 21:00
        callout 2027-01-08 17:00 to 18:00
      Shift 2027-01-08 08:30, longest rest 5h30: protected until 2027-01-09 02:00
      Worked before rest was complete 2027-01-08 08:30 to 18:00
      Callout pay  7h00  x 1.50   630.00
      Higher rate  9h30  x 2.00  1140.00
      Total                      1770.00

    Cora
      Minimum for callout 2027-01-08 02:00 to 06:00
        callout 2027-01-08 02:00 to 03:00
      No minimum
        phone advice 2027-01-08 12:00 to 12:10
      Shift 2027-01-08 08:30, longest rest 5h30: protected until 2027-01-08 20:10
      Worked before rest was complete 2027-01-08 08:30 to 12:10
      Lost to rest 2027-01-08 12:10 to 17:00
      Callout pay  4h00  x 1.50   360.00
      Higher rate  3h40  x 2.00   440.00
      Rest pay     4h50  x 1.00   290.00
      Total                      1090.00

    Dina
      Minimum for callout 2027-01-08 02:00 to 06:00
        callout 2027-01-08 02:00 to 03:00
      No minimum
        phone advice 2027-01-08 08:50 to 09:05
      Minimum for callout 2027-01-08 09:00 to 13:00
        callout 2027-01-08 09:00 to 10:00
      Shift 2027-01-08 08:30, longest rest 5h30: protected until 2027-01-08 18:00
      Worked before rest was complete 2027-01-08 08:30 to 10:00
      Lost to rest 2027-01-08 10:00 to 17:00
      Callout pay  8h00  x 1.50   720.00
      Higher rate  1h30  x 2.00   180.00
      Rest pay     7h00  x 1.00   420.00
      Total                      1320.00
    """)
}

test "a minimum that isn't a whole number of 0 or more is refused, with its place" with scenarios {
  (minimum, reason) = each(
    ("-30", "must be at least 0"),
    ("1.5", "must be a whole number"),
    (`"60"`, "must be a whole number"),
    ("true", "must be a whole number"),
  )

  expect_refusal(with_own_minimum(minimum), "nurses[0].callouts[0].minimum_minutes: {reason}")
}

test "a minimum that runs past the year 9998 is refused" with scenarios {
  expect_refusal(
    with_own_minimum(each("4200000000", "9223372036854775807")),
    "Siasi's times, with their rest and minimums, go outside the years 1 to 9998",
  )
}

test "no other kind of span can have a minimum" with scenarios {
  entry = own_minimum("08 01:00", "08 01:10", "60")
  opening_hours =
    span("08 01:00", "08 01:10", `, "minimum_minutes": 60, "needs": 1, "opens_with": 1`)
  (place, roster) = each(
    ("nurses[0].phone", roster_text([], [nurse("Siasi", phone: [entry])])),
    ("nurses[0].ordered_in", roster_text([], [nurse("Siasi", ordered_in: [entry])])),
    ("nurses[0].available", roster_text([], [nurse("Siasi", available: [entry])])),
    ("nurses[0].shifts", roster_text([], [nurse("Siasi", shifts: [entry])])),
    ("clinic", roster_text([opening_hours], [])),
  )

  with_tool(() => {
    done = run_command("", input: roster)
    expect done.exit_code == 1 and done.stdout == ""
    expect done.stderr.starts_with("callouts: {place}[0].minimum_minutes: ")
    expect done.stderr.ends_with(" isn't allowed here\n")
  })
}
