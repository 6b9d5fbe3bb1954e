// These tests run the real main on a simulated machine, for its input, its exit codes and what it
// saves. Those in reports/ use the same helpers to check the report on each kind of yard.
import server/scenarios {
  CommandResult, read_file, read_file_bytes, run_command, start_command, write_file,
}
import ./samples {
  crossing_loop, faulty, iron_ore_settings, loadout, mulga_flat, passing_loop, settings, tiny_loops,
}

pub const loop_yard: Text = "yard Crossing\n{settings}\n{passing_loop}\n"

pub fn with_tool(scene: fn()) {
  scenarios.run(main, autostart: false, files: [("loop.yard", loop_yard)], scene)
}

// Runs the tool on a file named a.yard, which has just this text.
pub fn expect_outcome(file: Str, expected: CommandResult) {
  with_tool(() => {
    write_file("a.yard", file)
    expect run_command("a.yard") == expected
  })
}

pub fn refusal(message: Str) -> CommandResult {
  CommandResult { exit_code: 2, stderr: "sidings: {message}\n" }
}

test "the report on a sound yard" with scenarios {
  expected = """
    Crossing

    Track      Rails  Adjustable straight  End
    Main   569.991 m                    -  open
    Loop   470.698 m            331.072 m  closed

    Siding  Stopping limits   Usable  Capacity
    Loop    39.3 to 431.4 m  392.1 m  31 cars + 2 locomotives

    """
  with_tool(() => {
    expect run_command("loop.yard") == CommandResult { stdout: expected }
    expect run_command("-", input: loop_yard) == CommandResult { stdout: expected }
  })
}

test "the report on a faulty yard leaves nothing out" with scenarios {
  expected = """
    Yard

    Track                Rails  Adjustable straight  End
    Empty            116.000 m                    -  open
    Sound            116.000 m                    -  buffer stop
    Short             40.000 m                    -  open
    Tiny              16.000 m                    -  open
    Main             134.995 m                    -  open
    Over              12.000 m                    -  GAP 2 m
    the branch of A   17.453 m                    -  open
    Under              9.000 m                    -  GAP 1 m
    the branch of B   17.453 m                    -  open

    Siding  Stopping limits  Usable  Capacity
    Empty        3 to 113 m   110 m  10 cars
    Sound        3 to 113 m   110 m  8 cars + 1 locomotive
    Short         3 to 37 m    34 m  0 cars (no room for 2 locomotives)
    Tiny               none       -  0 cars (nowhere to stand clear)

    Train  Siding  Consist                  Stands at  Verdict
    Good   Sound   8 cars + 1 locomotive   3 to 113 m  fits, with 0 m to spare
    Long   Short   0 cars + 2 locomotives  -7 to 37 m  DOES NOT FIT: 10 m too long
    Lost   Tiny    1 car                    0 to 11 m  DOES NOT FIT: nowhere to stand clear

    Over misses switch A: it ends 2 m too far.
    Under misses switch B: it ends 1 m short.

    """
  with_tool(() => {
    expect run_command("-", input: "{settings}\n{faulty}")
      == CommandResult { exit_code: 1, stdout: expected }
  })
}

test "a train gets a verdict, and exits with 1 if it doesn't fit" with scenarios {
  (consist, exit_code, verdict) = each(
    ("cars 31", 0, "46.4 to 431.4 m  fits, with 7.1 m to spare"),
    ("cars 32", 1, "35.4 to 431.4 m  DOES NOT FIT: 3.9 m too long"),
    ("cars 31 at 39", 1, "39 to 424 m  DOES NOT FIT: 0.3 m past a limit"),
  )
  with_tool(() => {
    outcome = run_command("-", input: "{loop_yard}train Ore on Loop locomotives 2 {consist}")
    expect outcome.exit_code == exit_code and outcome.stdout.ends_with("  {verdict}\n")
  })
}

const readme: Str = embed "../README.md"

fn readme_shows(text: Str) -> Bool {
  indented = text.lines().map(line => Text("    {line}".trim_end()))
  readme.contains("\n\n{indented.join("\n")}\n\n")
}

test "the first example runs as README.md shows it" with scenarios {
  with_tool(() => {
    write_file("crossing-loop.yard", crossing_loop)
    outcome = run_command("crossing-loop.yard --svg plan.svg")
    expect outcome.exit_code == 0 and read_file("plan.svg") is not none
    expect readme_shows(crossing_loop) and readme_shows(outcome.stdout)
  })
}

test "the examples" with scenarios {
  with_tool(() => {
    expect run_command("-", input: mulga_flat).stdout.contains("""
      Road-3  139.9 to 616.9 m    477 m  39 cars + 2 locomotives
      Road-2   43.2 to 519.4 m  476.2 m  39 cars + 2 locomotives
      Road-1   43.2 to 615.4 m  572.2 m  48 cars + 2 locomotives
      Fuel     43.2 to 222.2 m    179 m  14 cars + 1 locomotive
      Repair   38.3 to 298.1 m  259.8 m  23 cars
      """)
    expect run_command("-", input: loadout).stdout.contains("""
      Balloon  872.5 to 4271.3 m  3398.8 m  305 cars + 3 locomotives
      Passing    49.4 to 623.4 m     574 m  48 cars + 2 locomotives
      """)
  })
}

test "input that can't be used exits with 2" with scenarios {
  with_tool(() => {
    write_file("wrong", "\nbridge 40")
    write_file("binary", [u8(255)])
    expect run_command("wrong") == refusal("wrong:2: a line can't begin with 'bridge'")
    expect run_command("binary") == refusal("binary: the file isn't UTF-8 text")
    expect run_command("x") == refusal("\"x\": no such file or folder")
  })
}

test "a clearance of 0 is refused" with scenarios {
  file = """
    {iron_ore_settings.replace("clearance 0.6", "clearance 0")}
    siding Road at 0 0 heading 0 locomotives 0
      straight 100
    """
  message = "a.yard:1: expected meters from 0.001 to 10, with at most 3 decimals, but found '0'"
  expect_outcome(file, refusal(message))
}

test "a yard with too many ways through its switches is refused" with scenarios {
  with_tool(() => {
    expect run_command("-", input: "{settings}\n{tiny_loops(10)}")
      == refusal("-: the switches within a vehicle's length of L0 lead more than 32 ways")
  })
}

test "the plan is saved beside the report, or printed in its place" with scenarios {
  with_tool(() => {
    expect run_command("loop.yard --svg plan.svg") == run_command("loop.yard")
    printed = run_command("loop.yard --svg -").stdout
    expect printed.starts_with("<svg ") and printed.ends_with("</svg>\n")
    expect read_file("plan.svg") == printed
  })
}

test "the plan never replaces the yard file, and exits with 3 if it can't be saved" with scenarios {
  with_tool(() => {
    expect run_command("loop.yard --svg ./loop.yard")
      == refusal("--svg would overwrite the yard file, ./loop.yard")
    expect read_file("loop.yard") == loop_yard
    expect run_command("loop.yard --svg missing/plan.svg").exit_code == 3
  })
}

test "'--svg *.yard' doesn't save the second yard's plan over the first" with scenarios {
  with_tool(() => {
    write_file("a.yard", mulga_flat)
    write_file(
      "b.yard",
      "{iron_ore_settings}\nsiding Road at 0 0 heading 0 locomotives 0\nstraight 300\nbuffer",
    )
    outcome = run_command("--svg a.yard b.yard")
    expect read_file("a.yard") == mulga_flat
    expect outcome == refusal("--svg would overwrite a.yard, which isn't a plan")
  })
}

test "a file is replaced if it's empty or a plan, and is otherwise left as it was" (rest: List<u8>)
    with scenarios {
  with_tool(() => {
    plan = run_command("loop.yard --svg -").stdout
    for start in ["", "<", "<sv", "<svg", "<SVG", " <svg", "# <svg", "<?xml?><svg", settings] {
      contents = concat([start, rest])
      write_file("old.svg", contents)
      outcome = run_command("loop.yard --svg old.svg")
      if contents.is_empty() or contents.starts_with("<svg") {
        expect read_file("old.svg") == plan and outcome == run_command("loop.yard")
      } else {
        expect read_file_bytes("old.svg") == contents
        expect outcome == refusal("--svg would overwrite old.svg, which isn't a plan")
      }
    }
  })
}

test "a reader that goes away ends the tool with 141" with scenarios {
  with_tool(() => {
    process = start_command("loop.yard")
    process.close_output()
    expect process.wait_for_exit(1m) == 141
  })
}
