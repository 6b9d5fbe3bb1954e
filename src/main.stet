// The command: it reads a yard file, prints the report and saves the plan.
import cli
import io
import system
import ./plan/sheet
import ./report
import ./statement { Mistake }
import ./survey { Survey }
import ./yard_file

const exit_faulty_yard: u8 = 1
const exit_bad_input: u8 = 2
const exit_lost_output: u8 = 3

// Lays out a rail yard, and finds the stopping limits and the capacity of each siding.
data Options {
  yard: cli.FileOrDash,  // the yard file, or - for standard input
  svg: cli.FileOrDash?,  // write the plan here
}

Options is cli.Cli { yard as "YARD", svg as "--svg FILE" }

data Failure { exit_code: u8, message: Text }

fn read_text(file: cli.FileOrDash) -> Text {
  bytes = io.reader_or_stdin(file.path()).read_all() catch e {
    fail Failure { exit_code: exit_bad_input, message: "{e}" }
  }

  bytes.into_text() else fail Mistake { line_number: none, message: "the file isn't UTF-8 text" }
}

fn survey_file(file: cli.FileOrDash) -> Survey {
  Survey(yard_file.parse(read_text(file))) catch Mistake(mistake) {
    line = if mistake.line_number is some(number) { ":{number}" } else { "" }
    fail Failure { exit_code: exit_bad_input, message: "{file.text()}{line}: {mistake.message}" }
  }
}

fn write_results(surveyed: Survey, options: Options) {
  if options.svg is some(svg) {
    if svg.path() is some(output)
        and io.is_same_file(options.yard.path() else "/dev/stdin", output) {
      fail Failure { exit_code: exit_bad_input, message: "--svg would overwrite the yard file" }
    }

    io.save_or_print(svg.path(), add => add(sheet.draw(surveyed)))
    if svg.path() is none { return }
  }

  io.with_stdout(add => add(report.write(surveyed)))
}

fn run(options: Options) -> u8 {
  surveyed = survey_file(options.yard)
  write_results(surveyed, options) catch io.Error(e) {
    fail Failure { exit_code: exit_lost_output, message: "can't write the output: {e}" }
  }

  if surveyed.has_fault() { exit_faulty_yard } else { 0 }
}

fn main() -> u8 {
  options = cli.read<Options>("sidings") catch e { return cli.report(e) }
  run(options) catch failure {
    io.report(failure.exit_code, "sidings: {system.unquoted_line(failure.message)}")
  }
}
