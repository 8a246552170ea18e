// callouts [FILE]
//
// Reads a roster from the file, or from standard input if there's none, and prints the report.
import cli
import io
import system
import ./callouts
import ./report
import ./roster_file
import ./wall_clock

// Prices nurses' night calls, and shows when each can return and when the clinic will be short.
data Options {
  file: cli.FileOrDash?,  // the roster, as JSON (default: standard input)
}

Options is cli.Cli { file as "FILE" }

fn read_input(file: cli.FileOrDash?) -> List<u8> {
  reader = io.reader_or_stdin(file?.path())
  reader.read_all()
}

// Prints the message on standard error, with any control characters escaped, and returns the code.
fn report_error(exit_code: u8, message: Str) -> u8 {
  io.report(exit_code, "callouts: {system.unquoted_line(message)}")
}

fn main() -> u8 {
  options = cli.read<Options>("callouts") catch e { return cli.report(e) }
  input = read_input(options.file) catch e { return report_error(2, "{e}") }
  station = roster_file.read(input) catch e { return report_error(1, e.message) }
  outcome = callouts.assess(station.roster) catch e {
    return report_error(1, e.explain(span => wall_clock.show_span(station.zone, span)))
  }

  io.with_stdout(add => add(report.write(station.zone, outcome))) catch e {
    return report_error(3, "the output is incomplete: {e.text()}")
  }

  0
}
