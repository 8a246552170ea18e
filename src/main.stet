// callouts [FILE] [--cover TIME [--full] [--spare NAME]...]
//
// Reads a roster from the file, or from standard input if there's none, and prints the report. With
// --cover, it first works out whom to order in.
import cli
import io
import json
import system
import ./callouts
import ./cover
import ./orders
import ./report
import ./roster { Problem, calendar }
import ./roster_file { Station }
import ./wall_clock

// Prices nurses' night calls, and shows when each can return and when the clinic will be short.
data Options {
  file: cli.FileOrDash?,  // the roster, as JSON (default: standard input)
  cover: Text?,  // plan whom to order in from this time on, such as "2027-01-08 07:00"
  full: Bool,  // aim for all the nurses that the clinic needs, and not just enough to open
  spare: List<Text>,  // keep this nurse out of the plan
}
  where not full or cover is not none, "--full needs --cover",
    spare.is_empty() or cover is not none, "--spare needs --cover"

Options is cli.Cli {
  file as "FILE", cover as "--cover TIME", spare as "--spare NAME"
}

data WrongArgument { message: Text }

fn read_input(file: cli.FileOrDash?) -> List<u8> {
  reader = io.reader_or_stdin(file?.path())
  reader.read_all()
}

// Prints the message on standard error, with any control characters escaped, and returns the code.
fn report_error(exit_code: u8, message: Str) -> u8 {
  io.report(exit_code, "callouts: {system.unquoted_line(message)}")
}

fn answer(station: Station, options: Options) -> Text {
  time = options.cover else return report.write(station.zone, callouts.assess(station.roster))
  from = wall_clock.read(station.zone, time) catch e {
    fail WrongArgument { message: "--cover: {json.quote(time)} {e.text()}" }
  }

  // As in the roster, since other times can't always be shown as they were given.
  if not calendar.has(from) {
    fail WrongArgument { message: "--cover: {json.quote(time)} is outside the years 1 to 9998" }
  }

  aim: orders.Aim = if options.full { :full } else { :open }
  request = orders.Request { from, aim, spared: options.spare }
  plan = cover.plan(station.roster, request) catch orders.UnknownNurse(e) {
    fail WrongArgument { message: "--spare: {e.text()}" }
  }

  report.write_plan(station.zone, plan)
}

fn main() -> u8 {
  options = cli.read<Options>("callouts") catch e { return cli.report(e) }
  input = read_input(options.file) catch e { return report_error(2, "{e}") }
  station = roster_file.read(input) catch e { return report_error(1, e.message) }
  text = answer(station, options) catch e {
    return match e {
      WrongArgument(wrong) => report_error(2, wrong.message)
      Problem(problem) =>
        report_error(1, problem.explain(span => wall_clock.show_span(station.zone, span)))
    }
  }

  io.with_stdout(add => add(text)) catch e {
    return report_error(3, "the output is incomplete: {e.text()}")
  }

  0
}
