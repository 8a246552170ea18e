// These tests run the real main on a simulated machine.
import server/scenarios { CommandResult, run_command, start_command }

const example: [u8] = embed "../examples/night.json"
const example_report: [u8] = embed "../examples/night.txt"
const two_days: [u8] = embed "../examples/two-days.json"
const two_days_report: [u8] = embed "../examples/two-days.txt"

fn text_of(bytes: [u8]) -> Text { bytes.utf8() else panic("the examples are text") }

fn with_tool(scene: fn()) {
  scenarios.run(main, autostart: false, files: [("in", text_of(example))], scene)
}

fn run_edited(before: Str, after: Str) -> CommandResult {
  run_command("", input: text_of(example).replace(before, after))
}

test "the example, from a file or from standard input" with scenarios {
  with_tool(() => {
    expected = CommandResult { stdout: text_of(example_report) }
    expect run_command("in") == expected
    expect run_command(each("", "-"), input: text_of(example)) == expected
  })
}

test "a clock change, a short turnaround, a split shift and calls with no minimum" with scenarios {
  with_tool(() => {
    expect run_command("", input: text_of(two_days))
      == CommandResult { stdout: text_of(two_days_report) }
  })
}

test "the report says whether the clinic can open" with scenarios {
  with_tool(() => {
    expect run_edited("08 12:00", "08 09:00").stdout
      .starts_with("Clinic 2027-01-08 08:30 to 09:00: can't open\n")
    expect run_edited(`"minutes": 480`, `"minutes": 240`).stdout
      .starts_with("Clinic 2027-01-08 08:30 to 12:00: opens on time\n  fully staffed\n")
  })
}

test "the report shows a single minute, and every stretch of unrested work" with scenarios {
  with_tool(() => {
    one_minute = `{ "from": "2027-01-08 08:31", "to": "2027-01-08 08:32" }`
    twice = run_edited(`"ordered_in": [`, "\"ordered_in\": [{one_minute},").stdout
    expect twice.starts_with("Clinic 2027-01-08 08:30 to 12:00: opens late, at 2027-01-08 08:31\n")
    expect twice.contains("  Worked before rest was complete 2027-01-08 08:31 to 08:32\n")
    expect twice.contains("  Worked before rest was complete 2027-01-08 09:30 to 13:00\n")

    once = run_edited(`"hourly_wage": 60`, "\"hourly_wage\": 0.01, \"ordered_in\": [{one_minute}]")
    expect once.stdout.contains("  Higher rate  0h01  x 2.00  0.00\n")
  })
}

test "a name can't add a line to the report" with scenarios {
  with_tool(() => {
    expect run_edited("Marc", `Marc\nTotal`).stdout.contains("\nMarc\u{FFFD}Total\n")
  })
}

test "a mistake in the roster exits with 1, and a missing file with 2" with scenarios {
  with_tool(() => {
    expect run_edited("Marc", "Siasi")
      == CommandResult { exit_code: 1, stderr: "callouts: two nurses are named Siasi\n" }
    expect run_edited("08 04:00", "08 02:15") == CommandResult {
      exit_code: 1,
      stderr: "callouts: nurses[1].callouts[0]: must end after it begins\n",
    }

    expect run_command("x")
      == CommandResult { exit_code: 2, stderr: "callouts: \"x\": no such file or folder\n" }
  })
}

test "a roster that can't be priced is refused, with the reason" with scenarios {
  with_tool(() => {
    (before, after, reason) = each(
      (
        `"higher_rate": 2`,
        `"higher_rate": 1`,
        "higher_rate can't be less than 1, the callout rate or the phone rate",
      ),
      (
        "2027-01-08 13:00",
        "9999-01-08 13:00",
        "Marc's times, with their rest and minimums, go outside the years 1 to 9998",
      ),
      (`"higher_rate": 2`, `"higher_rate": 900000000000000`, "Marc's pay is too large to work out"),
    )

    expect run_edited(before, after)
      == CommandResult { exit_code: 1, stderr: "callouts: {reason}\n" }
  })
}

test "clinic hours that can't be shown as given are refused" with scenarios {
  with_tool(() => {
    refusal = CommandResult {
      exit_code: 1,
      stderr: "callouts: the clinic's hours go outside the years 1 to 9998\n",
    }

    expect run_edited("2027-01-08 12:00", "9999-12-31 23:59") == refusal
    expect run_edited(`  { "from": "2027-01-08 08:30"`, `{ "from": "0000-01-01 00:00Z"`) == refusal
  })
}

// Changes one byte of the example, or truncates it there.
test "damaged input is reported on or refused, without a panic" (position: u16, new_byte: u8?) {
  var input = copy example
  index = Int(position) % input.size
  if new_byte is some(byte) { input[index] = byte } else { input.truncate(index) }
  station = roster_file.read(input) catch _ { return }
  outcome = callouts.assess(station.roster) catch _ { return }
  expect report.write(station.zone, outcome).contains("Total")
}

test "a reader that goes away ends the tool with 141" with scenarios {
  with_tool(() => {
    process = start_command("in")
    process.close_output()
    expect process.wait_for_exit(1m) == 141
  })
}
