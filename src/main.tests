// These tests run the real main on a simulated machine. They cover its input, its arguments and its
// exit codes. Those in command/ use the same helpers, and have a file for each subject.
import server/scenarios { CommandResult, run_command, start_command }
import ./command/roster_json { nurse, roster_text, session, span }

pub const example: [u8] = embed "../examples/night.json"
pub const example_report: [u8] = embed "../examples/night.txt"
pub const morning: [u8] = embed "../examples/morning.json"
pub const morning_plan: [u8] = embed "../examples/morning.txt"
const one_callout: [u8] = embed "../examples/one-callout.json"
const one_callout_report: [u8] = embed "../examples/one-callout.txt"
const readme: [u8] = embed "../README.md"
const two_days: [u8] = embed "../examples/two-days.json"
const two_days_report: [u8] = embed "../examples/two-days.txt"

pub const at_seven = `--cover "2027-01-08 07:00"`

pub fn text_of(bytes: [u8]) -> Text { bytes.utf8() else panic("the examples are text") }

pub fn with_tool(scene: fn()) {
  scenarios.run(main, autostart: false, files: [("in", text_of(example))], scene)
}

// Runs the example with every `before` in its text replaced.
pub fn run_edited(before: Str, after: Str) -> CommandResult {
  run_command("", input: text_of(example).replace(before, after))
}

pub fn expect_output(arguments: Str, roster: Str, expected: Str) {
  with_tool(() => {
    expect run_command(arguments, input: roster) == CommandResult { stdout: "{expected}\n" }
  })
}

pub fn expect_refusal(roster: Str, reason: Str) {
  with_tool(() => {
    expect run_command("", input: roster)
      == CommandResult { exit_code: 1, stderr: "callouts: {reason}\n" }
  })
}

test "the example, from a file or from standard input" with scenarios {
  with_tool(() => {
    expected = CommandResult { stdout: text_of(example_report) }
    expect run_command("in") == expected
    expect run_command(each("", "-"), input: text_of(example)) == expected
  })
}

test "the README shows a whole roster, and the report that it gives" with scenarios {
  expect readme.contains(one_callout) and readme.contains(one_callout_report)
  expect_output("", text_of(one_callout), text_of(one_callout_report).trim_end())
}

test "a clock change, a short turnaround, a split shift and calls with no minimum" with scenarios {
  with_tool(() => {
    expect run_command("", input: text_of(two_days))
      == CommandResult { stdout: text_of(two_days_report) }
  })
}

test "an empty list of spans is the same as one that's left out" with scenarios {
  with_tool(() => {
    expected = CommandResult { stdout: text_of(example_report) }
    expect run_edited(`"Siasi",`, `"Siasi", "ordered_in": [], "available": [],`) == expected
    expect run_edited(`"Marc",`, `"Marc", "phone": [],`) == expected
  })

  ann = `{ "name": "Ann", "hourly_wage": 60, "shifts": [], "callouts": [] }`
  expect_output("", roster_text([], [ann]), "Ann\n  Total      0.00")
}

test "being available changes no report, and its spans are checked like any others" with scenarios {
  with_available = text_of(example)
    .replace(`"ordered_in"`, "\"available\": [{span("07 18:00", "09 18:00")}], \"ordered_in\"")
  expect_output("", with_available, text_of(example_report).trim_end())
  expect_refusal(
    with_available.replace("09 18:00", "07 18:00"),
    "nurses[1].available[0]: must end after it begins",
  )

  expect_refusal(
    with_available.replace("2027-01-09 18:00", "9999-01-09 18:00"),
    "Marc's times, with their rest and minimums, go outside the years 1 to 9998",
  )
}

test "a name can't add a line to the report" with scenarios {
  with_tool(() => {
    expect run_edited("Marc", `Marc\nTotal`).stdout.contains("\nMarc\u{FFFD}Total\n")
  })
}

test "a mistake in the roster exits with 1, and a missing file with 2" with scenarios {
  with_tool(() => {
    expect run_edited("Marc", "Siasi")
      == CommandResult { exit_code: 1, stderr: "callouts: two nurses are named Siasi\n" }
    expect run_edited("08 04:00", "08 02:15") == CommandResult {
      exit_code: 1,
      stderr: "callouts: nurses[1].callouts[0]: must end after it begins\n",
    }

    expect run_command("x")
      == CommandResult { exit_code: 2, stderr: "callouts: \"x\": no such file or folder\n" }
  })
}

test "a mistake in the roster still exits with 1 under --cover" with scenarios {
  with_tool(() => {
    expect run_command(at_seven, input: morning.replace("Marc", "Siasi"))
      == CommandResult { exit_code: 1, stderr: "callouts: two nurses are named Siasi\n" }
  })
}

test "a roster that can't be priced is refused, with the reason" with scenarios {
  with_tool(() => {
    (before, after, reason) = each(
      (
        `"higher_rate": 2`,
        `"higher_rate": 1`,
        "higher_rate can't be less than 1, the callout rate or the phone rate",
      ),
      (
        "2027-01-08 13:00",
        "9999-01-08 13:00",
        "Marc's times, with their rest and minimums, go outside the years 1 to 9998",
      ),
      (`"higher_rate": 2`, `"higher_rate": 900000000000000`, "Marc's pay is too large to work out"),
    )

    expect run_edited(before, after)
      == CommandResult { exit_code: 1, stderr: "callouts: {reason}\n" }
  })
}

test "one nurse can't open a clinic that needs two, however her name is typed" with scenarios {
  again = each("Mary  Ann O’Neil", "Mary Ann O‘Neil", "Mary\u{A0}Ann O'Neil")
  clinic = session("08 08:30", "08 17:00", needs: 2, opens_with: 2)
  nurses = [nurse("Mary Ann O'Neil"), nurse(again)]
  expect_refusal(roster_text([clinic], nurses), "two nurses are named {again}")
}

test "a bad time, an unknown name or an option without --cover exits with 2" with scenarios {
  with_tool(() => {
    (arguments, reason) = each(
      ("{at_seven} --spare Marcel", "--spare: no nurse is named Marcel"),
      ("--cover 7am", `--cover: "7am" isn't a time like 2027-01-08 08:30`),
      (
        `--cover "2027-03-14 02:30"`,
        `--cover: "2027-03-14 02:30" never happens, because the clocks go forward`,
      ),
      (`--cover "9999-12-31 23:59"`, `--cover: "9999-12-31 23:59" is outside the years 1 to 9998`),
      ("--full", "--full needs --cover (see --help)"),
      ("--spare Marc", "--spare needs --cover (see --help)"),
    )

    expect run_command(arguments, input: morning)
      == CommandResult { exit_code: 2, stderr: "callouts: {reason}\n" }
  })
}

// Changes one byte of the example, or truncates it there.
test "damaged input is reported on or refused, without a panic" (position: u16, new_byte: u8?) {
  var input = copy example
  index = Int(position) % input.size
  if new_byte is some(byte) { input[index] = byte } else { input.truncate(index) }
  station = roster_file.read(input) catch _ { return }
  outcome = callouts.assess(station.roster) catch _ { return }
  expect report.write(station.zone, outcome).contains("Total")

  plan = cover.plan(station.roster, orders.Request { from: calendar.from, aim: :full })
  expect report.write_plan(station.zone, plan).contains("extra cost")
}

test "a reader that goes away ends the tool with 141" with scenarios {
  with_tool(() => {
    process = start_command("in")
    process.close_output()
    expect process.wait_for_exit(1m) == 141
  })
}
