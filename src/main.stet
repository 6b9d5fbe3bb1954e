// The command: it reads a yard file, and prints the report.
import cli
import io
import system
import ./report
import ./statement { Mistake }
import ./survey { Survey }
import ./yard_file

const exit_faulty_yard: u8 = 1
const exit_bad_input: u8 = 2
const exit_lost_output: u8 = 3

// Lays out a rail yard, and finds the stopping limits and the capacity of each siding.
data Options {
  yard: cli.FileOrDash,  // the yard file, or - for standard input
}

Options is cli.Cli { yard as "YARD" }

data Failure { exit_code: u8, message: Text }

fn read_text(file: cli.FileOrDash) -> Text {
  bytes = io.reader_or_stdin(file.path()).read_all() catch e {
    fail Failure { exit_code: exit_bad_input, message: "{e}" }
  }

  bytes.into_text() else fail Mistake { line_number: none, message: "the file isn't UTF-8 text" }
}

fn run(options: Options) -> u8 {
  yard = yard_file.parse(read_text(options.yard)) catch Mistake(mistake) {
    line = if mistake.line_number is some(number) { ":{number}" } else { "" }
    message = "{options.yard.text()}{line}: {mistake.message}"
    fail Failure { exit_code: exit_bad_input, message }
  }

  surveyed = Survey(yard)
  io.with_stdout(add => add(report.write(surveyed))) catch e {
    fail Failure { exit_code: exit_lost_output, message: "the output is incomplete: {e}" }
  }

  if surveyed.has_fault() { exit_faulty_yard } else { 0 }
}

fn main() -> u8 {
  options = cli.read<Options>("sidings") catch e { return cli.report(e) }
  run(options) catch failure {
    io.report(failure.exit_code, "sidings: {system.unquoted_line(failure.message)}")
  }
}
