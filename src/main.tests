// These tests run the real main on a simulated machine.
import server/scenarios { CommandResult, read_file, run_command, start_command, write_file }
import ./samples { faulty, passing_loop, settings, tiny_loops, with_spur }

const loop_yard: Text = "yard Crossing\n{settings}\n{passing_loop}\n"

const mulga_flat: Str = embed "../examples/mulga-flat.yard"
const loadout: Str = embed "../examples/loadout.yard"

fn with_tool(scene: fn()) {
  scenarios.run(main, autostart: false, files: [("loop.yard", loop_yard)], scene)
}

test "the report on a sound yard" with scenarios {
  expected = """
    Crossing

    Track      Rails  Adjustable straight  End
    Main   569.991 m                    -  open
    Loop   470.698 m            331.072 m  closed

    Siding  Stopping limits   Usable  Capacity
    Loop    39.3 to 431.4 m  392.1 m  31 cars + 2 locomotives

    """
  with_tool(() => {
    expect run_command("loop.yard") == CommandResult { stdout: expected }
    expect run_command("-", input: loop_yard) == CommandResult { stdout: expected }
  })
}

test "the report on a faulty yard leaves nothing out" with scenarios {
  expected = """
    Yard

    Track                Rails  Adjustable straight  End
    Empty            116.000 m                    -  open
    Sound            116.000 m                    -  buffer stop
    Short             40.000 m                    -  open
    Tiny              16.000 m                    -  open
    Main             134.995 m                    -  open
    Over              12.000 m                    -  GAP 2 m
    the branch of A   17.453 m                    -  open
    Under              9.000 m                    -  GAP 1 m
    the branch of B   17.453 m                    -  open

    Siding  Stopping limits  Usable  Capacity
    Empty        3 to 113 m   110 m  10 cars
    Sound        3 to 113 m   110 m  8 cars + 1 locomotive
    Short         3 to 37 m    34 m  0 cars (no room for 2 locomotives)
    Tiny               none       -  0 cars (nowhere to stand clear)

    Train  Siding  Consist                  Stands at  Verdict
    Good   Sound   8 cars + 1 locomotive   3 to 113 m  fits, with 0 m to spare
    Long   Short   0 cars + 2 locomotives  -7 to 37 m  DOES NOT FIT: 10 m too long
    Lost   Tiny    1 car                    0 to 11 m  DOES NOT FIT: nowhere to stand clear

    Over misses switch A: it ends 2 m too far.
    Under misses switch B: it ends 1 m short.

    """
  with_tool(() => {
    expect run_command("-", input: "{settings}\n{faulty}")
      == CommandResult { exit_code: 1, stdout: expected }
  })
}

test "a gap is reported with its size and direction, and exits with 1" with scenarios {
  with_tool(() => {
    outcome = run_command("-", input: loop_yard.replace("adjustable", "330"))
    expect outcome.exit_code == 1 and outcome.stdout.contains("  GAP 1.072 m\n")
    expect outcome.stdout.contains(
      "\nLoop misses switch E: it ends 1.056 m short, 0.186 m to the right.\n"
    )

    askew = loop_yard.replace("join E", "curve left radius 22 angle 0.02\njoin E")
    expect run_command("-", input: askew).stdout.contains("0.02° askew to the left.\n")
  })
}

test "a train gets a verdict, and exits with 1 if it doesn't fit" with scenarios {
  (consist, exit_code, verdict) = each(
    ("cars 31", 0, "46.4 to 431.4 m  fits, with 7.1 m to spare"),
    ("cars 32", 1, "35.4 to 431.4 m  DOES NOT FIT: 3.9 m too long"),
    ("cars 31 at 39", 1, "39 to 424 m  DOES NOT FIT: 0.3 m past a limit"),
  )
  with_tool(() => {
    outcome = run_command("-", input: "{loop_yard}train Ore on Loop locomotives 2 {consist}")
    expect outcome.exit_code == exit_code and outcome.stdout.ends_with("  {verdict}\n")
  })
}

test "a verdict names the tracks that are blocked, in the order that they're listed"
    with scenarios {
  yard = """
    {settings}
    track Across at 400 -50 heading 90
      straight 100
    {with_spur}
    allow Long to block Spur
    allow Long to block Across
    train Ore on Long locomotives 0 cars 46
    """
  with_tool(() => {
    outcome = run_command("-", input: yard)
    expect outcome.exit_code == 0
    expect outcome.stdout.ends_with("  fits, with 5.4 m to spare; blocks Across, Spur\n")
  })
}

test "a siding that blocks something wherever it's used gets one row that says so" with scenarios {
  yard = """
    {settings}
    track Main at 0 0 heading 0
      straight 100
    siding Beside at 0 3 heading 0 locomotives 1
      straight 100
    siding Tiny at 0 50 heading 0 locomotives 0
      straight 16
    siding Short at 0 100 heading 0 locomotives 2
      straight 40
    allow Short to block Main
    allow Tiny to block Main
    allow Beside to block Main
    """
  with_tool(() => {
    expect run_command("-", input: yard).stdout.ends_with("""
      Siding  Blocking nothing  Usable  Capacity
      Beside              none       -  0 cars (nowhere to stand clear)
      Tiny                none       -  0 cars (nowhere to stand clear)
      Short          3 to 37 m    34 m  0 cars (no room for 2 locomotives)

      """)
  })
}

test "the examples" with scenarios {
  with_tool(() => {
    expect run_command("-", input: mulga_flat).stdout.contains("""
      Road-3  139.9 to 616.9 m    477 m  39 cars + 2 locomotives
      Road-2   43.2 to 519.4 m  476.2 m  39 cars + 2 locomotives
      Road-1   43.2 to 615.4 m  572.2 m  48 cars + 2 locomotives
      Fuel     43.2 to 222.2 m    179 m  14 cars + 1 locomotive
      Repair   38.3 to 298.1 m  259.8 m  23 cars
      """)
    expect run_command("-", input: loadout).stdout.contains("""
      Balloon  872.5 to 4271.3 m  3398.8 m  305 cars + 3 locomotives
      Passing    49.4 to 623.4 m     574 m  48 cars + 2 locomotives
      """)
  })
}

fn refusal(message: Str) -> CommandResult {
  CommandResult { exit_code: 2, stderr: "sidings: {message}\n" }
}

test "input that can't be used exits with 2" with scenarios {
  with_tool(() => {
    write_file("wrong", "\nbridge 40")
    write_file("binary", [u8(255)])
    expect run_command("wrong") == refusal("wrong:2: a line can't begin with 'bridge'")
    expect run_command("binary") == refusal("binary: the file isn't UTF-8 text")
    expect run_command("x") == refusal("\"x\": no such file or folder")
  })
}

test "a yard with too many ways through its switches is refused" with scenarios {
  with_tool(() => {
    expect run_command("-", input: "{settings}\n{tiny_loops(10)}")
      == refusal("-: the switches within a vehicle's length of L0 lead more than 32 ways")
  })
}

test "the plan is saved beside the report, or printed in its place" with scenarios {
  with_tool(() => {
    expect run_command("loop.yard --svg plan.svg") == run_command("loop.yard")
    printed = run_command("loop.yard --svg -").stdout
    expect printed.starts_with("<svg ") and printed.ends_with("</svg>\n")
    expect read_file("plan.svg") == printed
  })
}

test "the plan never replaces the yard file, and exits with 3 if it can't be saved" with scenarios {
  with_tool(() => {
    expect run_command("loop.yard --svg ./loop.yard")
      == refusal("--svg would overwrite the yard file")
    expect read_file("loop.yard") == loop_yard
    expect run_command("loop.yard --svg missing/plan.svg").exit_code == 3
  })
}

test "a reader that goes away ends the tool with 141" with scenarios {
  with_tool(() => {
    process = start_command("loop.yard")
    process.close_output()
    expect process.wait_for_exit(1m) == 141
  })
}
