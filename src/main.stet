// The command: it reads a yard file, prints the report and saves the plan.
import cli
import io
import system
import ./plan/sheet
import ./report
import ./statement { Mistake }
import ./survey { Survey }
import ./yard_file

const exit_faulty_yard: u8 = 1
const exit_bad_input: u8 = 2
const exit_lost_output: u8 = 3

// The only file that's ever changed is one that was found safe to save to.
claim never uses files except [files.read, io.save_or_print]

claim before io.save_or_print(output, _) {
  if output is some(path) { is_safe_to_save(path) returned true }
}

// Lays out a rail yard, and finds the stopping limits and the capacity of each siding.
data Options {
  yard: cli.FileOrDash,  // the yard file, or - for standard input
  svg: cli.FileOrDash?,  // write the plan here
}

Options is cli.Cli { yard as "YARD", svg as "--svg FILE" }

data Failure { exit_code: u8, message: Text }

fn read_text(file: cli.FileOrDash) -> Text {
  bytes = io.reader_or_stdin(file.path()).read_all() catch e {
    fail Failure { exit_code: exit_bad_input, message: "{e}" }
  }

  bytes.into_text() else fail Mistake { line_number: none, message: "the file isn't UTF-8 text" }
}

fn survey_file(file: cli.FileOrDash) -> Survey {
  Survey(yard_file.parse(read_text(file))) catch Mistake(mistake) {
    line = if mistake.line_number is some(number) { ":{number}" } else { "" }
    fail Failure { exit_code: exit_bad_input, message: "{file.text()}{line}: {mistake.message}" }
  }
}

// Output to these is only added to, even if the shell has sent it to an ordinary file.
const stream_names: List<Text> = [
  "/dev/stdout", "/dev/fd/1", "/proc/self/fd/1", "/dev/stderr", "/dev/fd/2", "/proc/self/fd/2",
]

// Whether saving here loses nothing but an earlier picture. A pipe or a device is never read.
fn is_safe_to_save(path: Path) -> Bool {
  if stream_names.has(path.display()) { return true }
  found = io.stat(path) else return true
  if found.kind is not :file or found.size == 0 { return true }
  io.open(path).read_exact(0, 4) is some(start) and start.starts_with("<svg")
}

fn overwriting(what: Str) -> Failure {
  Failure { exit_code: exit_bad_input, message: "--svg would overwrite {what}" }
}

fn write_results(surveyed: Survey, options: Options) {
  if options.svg is some(svg) {
    if svg.path() is some(output) {
      if io.is_same_file(options.yard.path() else "/dev/stdin", output) {
        fail overwriting("the yard file, {svg.text()}")
      }

      if not is_safe_to_save(output) { fail overwriting("{svg.text()}, which isn't a plan") }
    }

    io.save_or_print(svg.path(), add => add(sheet.draw(surveyed)))
    if svg.path() is none { return }
  }

  io.with_stdout(add => add(report.write(surveyed)))
}

fn run(options: Options) -> u8 {
  surveyed = survey_file(options.yard)
  write_results(surveyed, options) catch io.Error(e) {
    fail Failure { exit_code: exit_lost_output, message: "can't write the output: {e}" }
  }

  if surveyed.has_fault() { exit_faulty_yard } else { 0 }
}

fn main() -> u8 {
  options = cli.read<Options>("sidings") catch e { return cli.report(e) }
  run(options) catch failure {
    io.report(failure.exit_code, "sidings: {system.unquoted_line(failure.message)}")
  }
}
