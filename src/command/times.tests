// Times on the station's clock.
import server/scenarios { CommandResult, run_command }
import ../main { expect_output, expect_refusal, morning, with_tool }
import ./roster_json { nurse, roster_text, session, span }

// The clocks go back at 02:00 on this day. Ann's callout ends at the first 01:30.
fn night_of_clock_change(bea_is_released: Str) -> Text {
  day = `"from": "2027-11-07 08:30", "to": "2027-11-07 17:00"`
  nurses = [("Ann", "01:30-04:00"), ("Bea", bea_is_released)].map(((name, release)) => {
    callout = "\{ \"from\": \"2027-11-07 00:30\", \"to\": \"2027-11-07 {release}\" }"
    nurse(name, shifts: ["\{ {day} }"], callouts: [callout])
  })

  roster_text(["\{ {day}, \"needs\": 2, \"opens_with\": 1 }"], nurses)
}

test "when the clocks go back, a time's offset decides who is rested" with scenarios {
  expect_output("", night_of_clock_change("01:30-05:00"), """
    Clinic 2027-11-07 08:30 to 17:00: opens on time
      short 2027-11-07 08:30 to 09:30, with 1 of 2 nurses

    Ann
      Minimum for callout 2027-11-07 00:30 to 03:30
        callout 2027-11-07 00:30 to 01:30-04:00
      Shift 2027-11-07 08:30, longest rest 8h00: rested
      Callout pay  4h00  x 1.50  360.00
      Total                      360.00

    Bea
      Minimum for callout 2027-11-07 00:30 to 03:30
        callout 2027-11-07 00:30 to 01:30-05:00
      Shift 2027-11-07 08:30, longest rest 7h00: protected until 2027-11-07 09:30
      Lost to rest 2027-11-07 08:30 to 09:30
      Callout pay  4h00  x 1.50  360.00
      Rest pay     1h00  x 1.00   60.00
      Total                      420.00
    """)
}

test "a time that happens twice is refused without its offset" with scenarios {
  expect_refusal(
    night_of_clock_change("01:30"),
    `nurses[1].callouts[0].to: "2027-11-07 01:30" happens twice, because the clocks go back. Write 01:30-04:00 for the first, or 01:30-05:00 for the second`,
  )
}

test "a leap second or a nanosecond is refused, in a roster or after --cover" with scenarios {
  time = "08 02:00:{each("30", "60", "00.000000001")}"
  reason = "\"2027-01-{time}\" isn't a whole minute"
  roster = roster_text(
    [session("08 08:30", "08 17:00")],
    [nurse("Ann", callouts: [span(time, "08 03:00")])],
  )
  with_tool(() => {
    expect run_command("", input: roster)
      == CommandResult { exit_code: 1, stderr: "callouts: nurses[0].callouts[0].from: {reason}\n" }
    expect run_command("--cover \"2027-01-{time}\"", input: morning)
      == CommandResult { exit_code: 2, stderr: "callouts: --cover: {reason}\n" }
  })
}

test "a plan can't begin a nanosecond past the minute" with scenarios {
  time = `"2027-01-08 07:00:00.000000001"`
  roster = roster_text([session("08 08:30", "08 17:00")], [nurse("Ann")])
  with_tool(() => {
    expect run_command("--cover {time}", input: roster)
      == CommandResult { exit_code: 2, stderr: "callouts: --cover: {time} isn't a whole minute\n" }
  })
}
