// These tests run the real main on a simulated machine.
import server/scenarios {
  CommandResult, read_file, read_file_bytes, run_command, start_command, write_file,
}
import ./samples {
  faulty, iron_ore_settings, loadout, mulga_flat, mulga_flat_tracks, passing_loop, settings,
  tiny_loops, with_spur,
}

const loop_yard: Text = "yard Crossing\n{settings}\n{passing_loop}\n"

fn with_tool(scene: fn()) {
  scenarios.run(main, autostart: false, files: [("loop.yard", loop_yard)], scene)
}

test "the report on a sound yard" with scenarios {
  expected = """
    Crossing

    Track      Rails  Adjustable straight  End
    Main   569.991 m                    -  open
    Loop   470.698 m            331.072 m  closed

    Siding  Stopping limits   Usable  Capacity
    Loop    39.3 to 431.4 m  392.1 m  31 cars + 2 locomotives

    """
  with_tool(() => {
    expect run_command("loop.yard") == CommandResult { stdout: expected }
    expect run_command("-", input: loop_yard) == CommandResult { stdout: expected }
  })
}

test "the report on a faulty yard leaves nothing out" with scenarios {
  expected = """
    Yard

    Track                Rails  Adjustable straight  End
    Empty            116.000 m                    -  open
    Sound            116.000 m                    -  buffer stop
    Short             40.000 m                    -  open
    Tiny              16.000 m                    -  open
    Main             134.995 m                    -  open
    Over              12.000 m                    -  GAP 2 m
    the branch of A   17.453 m                    -  open
    Under              9.000 m                    -  GAP 1 m
    the branch of B   17.453 m                    -  open

    Siding  Stopping limits  Usable  Capacity
    Empty        3 to 113 m   110 m  10 cars
    Sound        3 to 113 m   110 m  8 cars + 1 locomotive
    Short         3 to 37 m    34 m  0 cars (no room for 2 locomotives)
    Tiny               none       -  0 cars (nowhere to stand clear)

    Train  Siding  Consist                  Stands at  Verdict
    Good   Sound   8 cars + 1 locomotive   3 to 113 m  fits, with 0 m to spare
    Long   Short   0 cars + 2 locomotives  -7 to 37 m  DOES NOT FIT: 10 m too long
    Lost   Tiny    1 car                    0 to 11 m  DOES NOT FIT: nowhere to stand clear

    Over misses switch A: it ends 2 m too far.
    Under misses switch B: it ends 1 m short.

    """
  with_tool(() => {
    expect run_command("-", input: "{settings}\n{faulty}")
      == CommandResult { exit_code: 1, stdout: expected }
  })
}

test "a gap is reported with its size and direction, and exits with 1" with scenarios {
  with_tool(() => {
    outcome = run_command("-", input: loop_yard.replace("adjustable", "330"))
    expect outcome.exit_code == 1 and outcome.stdout.contains("  GAP 1.072 m\n")
    expect outcome.stdout.contains(
      "\nLoop misses switch E: it ends 1.056 m short, 0.186 m to the right.\n"
    )

    askew = loop_yard.replace("join E", "curve left radius 22 angle 0.02\njoin E")
    expect run_command("-", input: askew).stdout.contains("0.02° askew to the left.\n")
  })
}

test "a train gets a verdict, and exits with 1 if it doesn't fit" with scenarios {
  (consist, exit_code, verdict) = each(
    ("cars 31", 0, "46.4 to 431.4 m  fits, with 7.1 m to spare"),
    ("cars 32", 1, "35.4 to 431.4 m  DOES NOT FIT: 3.9 m too long"),
    ("cars 31 at 39", 1, "39 to 424 m  DOES NOT FIT: 0.3 m past a limit"),
  )
  with_tool(() => {
    outcome = run_command("-", input: "{loop_yard}train Ore on Loop locomotives 2 {consist}")
    expect outcome.exit_code == exit_code and outcome.stdout.ends_with("  {verdict}\n")
  })
}

test "a verdict names the tracks that are blocked, in the order that they're listed"
    with scenarios {
  yard = """
    {settings}
    track Across at 400 -50 heading 90
      straight 100
    {with_spur}
    allow Long to block Spur
    allow Long to block Across
    train Ore on Long locomotives 0 cars 46
    """
  with_tool(() => {
    outcome = run_command("-", input: yard)
    expect outcome.exit_code == 0
    expect outcome.stdout.ends_with("  fits, with 5.4 m to spare; blocks Across, Spur\n")
  })
}

test "a siding that blocks something wherever it's used gets one row that says so" with scenarios {
  yard = """
    {settings}
    track Main at 0 0 heading 0
      straight 100
    siding Beside at 0 3 heading 0 locomotives 1
      straight 100
    siding Tiny at 0 50 heading 0 locomotives 0
      straight 16
    siding Short at 0 100 heading 0 locomotives 2
      straight 40
    allow Short to block Main
    allow Tiny to block Main
    allow Beside to block Main
    """
  with_tool(() => {
    expect run_command("-", input: yard).stdout.ends_with("""
      Siding  Blocking nothing  Usable  Capacity
      Beside              none       -  0 cars (nowhere to stand clear)
      Tiny                none       -  0 cars (nowhere to stand clear)
      Short          3 to 37 m    34 m  0 cars (no room for 2 locomotives)

      """)
  })
}

test "the examples" with scenarios {
  with_tool(() => {
    expect run_command("-", input: mulga_flat).stdout.contains("""
      Road-3  139.9 to 616.9 m    477 m  39 cars + 2 locomotives
      Road-2   43.2 to 519.4 m  476.2 m  39 cars + 2 locomotives
      Road-1   43.2 to 615.4 m  572.2 m  48 cars + 2 locomotives
      Fuel     43.2 to 222.2 m    179 m  14 cars + 1 locomotive
      Repair   38.3 to 298.1 m  259.8 m  23 cars
      """)
    expect run_command("-", input: loadout).stdout.contains("""
      Balloon  872.5 to 4271.3 m  3398.8 m  305 cars + 3 locomotives
      Passing    49.4 to 623.4 m     574 m  48 cars + 2 locomotives
      """)
  })
}

fn refusal(message: Str) -> CommandResult {
  CommandResult { exit_code: 2, stderr: "sidings: {message}\n" }
}

test "input that can't be used exits with 2" with scenarios {
  with_tool(() => {
    write_file("wrong", "\nbridge 40")
    write_file("binary", [u8(255)])
    expect run_command("wrong") == refusal("wrong:2: a line can't begin with 'bridge'")
    expect run_command("binary") == refusal("binary: the file isn't UTF-8 text")
    expect run_command("x") == refusal("\"x\": no such file or folder")
  })
}

test "a yard with too many ways through its switches is refused" with scenarios {
  with_tool(() => {
    expect run_command("-", input: "{settings}\n{tiny_loops(10)}")
      == refusal("-: the switches within a vehicle's length of L0 lead more than 32 ways")
  })
}

test "the plan is saved beside the report, or printed in its place" with scenarios {
  with_tool(() => {
    expect run_command("loop.yard --svg plan.svg") == run_command("loop.yard")
    printed = run_command("loop.yard --svg -").stdout
    expect printed.starts_with("<svg ") and printed.ends_with("</svg>\n")
    expect read_file("plan.svg") == printed
  })
}

test "the plan never replaces the yard file, and exits with 3 if it can't be saved" with scenarios {
  with_tool(() => {
    expect run_command("loop.yard --svg ./loop.yard")
      == refusal("--svg would overwrite the yard file, ./loop.yard")
    expect read_file("loop.yard") == loop_yard
    expect run_command("loop.yard --svg missing/plan.svg").exit_code == 3
  })
}

test "'--svg *.yard' doesn't save the second yard's plan over the first" with scenarios {
  with_tool(() => {
    write_file("a.yard", mulga_flat)
    write_file(
      "b.yard",
      "{iron_ore_settings}\nsiding Road at 0 0 heading 0 locomotives 0\nstraight 300\nbuffer",
    )
    outcome = run_command("--svg a.yard b.yard")
    expect read_file("a.yard") == mulga_flat
    expect outcome == refusal("--svg would overwrite a.yard, which isn't a plan")
  })
}

test "a file is replaced if it's empty or a plan, and is otherwise left as it was" (rest: List<u8>)
    with scenarios {
  with_tool(() => {
    plan = run_command("loop.yard --svg -").stdout
    for start in ["", "<", "<sv", "<svg", "<SVG", " <svg", "# <svg", "<?xml?><svg", settings] {
      contents = concat([start, rest])
      write_file("old.svg", contents)
      outcome = run_command("loop.yard --svg old.svg")
      if contents.is_empty() or contents.starts_with("<svg") {
        expect read_file("old.svg") == plan and outcome == run_command("loop.yard")
      } else {
        expect read_file_bytes("old.svg") == contents
        expect outcome == refusal("--svg would overwrite old.svg, which isn't a plan")
      }
    }
  })
}

test "a reader that goes away ends the tool with 141" with scenarios {
  with_tool(() => {
    process = start_command("loop.yard")
    process.close_output()
    expect process.wait_for_exit(1m) == 141
  })
}

// Runs the tool on a file named a.yard, which has just this text.
fn expect_outcome(file: Str, expected: CommandResult) {
  with_tool(() => {
    write_file("a.yard", file)
    expect run_command("a.yard") == expected
  })
}

const gidgee: Text = """
  yard Gidgee passing loop
  {iron_ore_settings}
  track Main at 0 0 heading 0
    straight 100
    switch W facing left radius 300 angle 8
    straight 2950
    switch E trailing left radius 300 angle 8
    straight 100
  siding Loop from W locomotives 3
    curve right radius 300 angle 8
    straight 1200
    switch S facing left radius 190 angle 10
    straight adjustable
    curve right radius 300 angle 8
    join E
  siding Spur from S locomotives 0
    curve right radius 190 angle 10
    straight 150
    buffer
  allow Loop to block Spur
  """

const gidgee_tables = """
  Gidgee passing loop

  Track       Rails  Adjustable straight  End
  Main   3233.912 m                    -  open
  Loop   3034.456 m           1633.659 m  closed
  Spur    216.323 m                    -  buffer stop

  Siding   Stopping limits    Usable  Capacity
  Loop    49.4 to 2985.1 m  2935.7 m  263 cars + 3 locomotives
  Spur     39.3 to 211.3 m     172 m  15 cars

  Siding    Blocking nothing    Usable  Capacity
  Loop      49.4 to 1264.7 m  1215.3 m  105 cars + 3 locomotives
  Loop    1323.6 to 2985.1 m  1661.5 m  146 cars + 3 locomotives

  """

test "a long train stands across a spur's switch" with scenarios {
  yard = """
    {gidgee}
    train Ore on Loop locomotives 3 cars 240
    train Defects on Spur locomotives 0 cars 6
    """
  stdout = """
    {gidgee_tables}
    Train    Siding  Consist                           Stands at  Verdict
    Ore      Loop    240 cars + 3 locomotives  301.3 to 2985.1 m  fits, with 251.9 m to spare; blocks Spur
    Defects  Spur    6 cars                     145.9 to 211.3 m  fits, with 106.6 m to spare

    """
  expect_outcome(yard, CommandResult { stdout })
}

const two_roads: Text = """
  {iron_ore_settings}
  siding North at 0 100 heading 0 locomotives 1
    straight 400.05
    switch N facing left radius 210 angle 10
    straight 200
    buffer
  siding Fuel from N locomotives 0
    curve right radius 210 angle 10
    straight 150
    buffer
  siding South at 0 0 heading 0 locomotives 1
    straight 400.05
    switch S facing left radius 210 angle 10
    straight 200
    buffer
  siding Sand from S locomotives 0
    curve right radius 210 angle 10
    straight 150
    buffer
  allow North to block Fuel
  allow South to block Sand
  """

const two_roads_tables = """
  Yard

  Track      Rails  Adjustable straight  End
  North  636.795 m                    -  buffer stop
  Fuel   223.304 m                    -  buffer stop
  South  636.795 m                    -  buffer stop
  Sand   223.304 m                    -  buffer stop

  Siding  Stopping limits   Usable  Capacity
  North      5 to 631.7 m  626.7 m  55 cars + 1 locomotive
  Fuel    40.7 to 218.3 m  177.6 m  16 cars
  South      5 to 631.7 m  626.7 m  55 cars + 1 locomotive
  Sand    40.7 to 218.3 m  177.6 m  16 cars

  Siding  Blocking nothing   Usable  Capacity
  North         5 to 381 m    376 m  32 cars + 1 locomotive
  North   441.2 to 631.7 m  190.5 m  15 cars + 1 locomotive
  South         5 to 381 m    376 m  32 cars + 1 locomotive
  South   441.2 to 631.7 m  190.5 m  15 cars + 1 locomotive

  """

test "a train stands as far along as it can without blocking" with scenarios {
  yard = """
    {two_roads}
    train Long on North locomotives 1 cars 20
    train Short on South locomotives 1 cars 10
    """
  stdout = """
    {two_roads_tables}
    Train  Siding  Consist                        Stands at  Verdict
    Long   North   20 cars + 1 locomotive    140.4 to 381 m  fits, with 386.1 m to spare
    Short  South   10 cars + 1 locomotive  500.1 to 631.7 m  fits, with 495.1 m to spare

    """
  expect_outcome(yard, CommandResult { stdout })
}

test "a millimeter past a mark is enough to block" with scenarios {
  yard = """
    {two_roads}
    train Clear on North locomotives 1 cars 10 at 441.2
    train Over on South locomotives 1 cars 10 at 441.199
    """
  stdout = """
    {two_roads_tables}
    Train  Siding  Consist                            Stands at  Verdict
    Clear  North   10 cars + 1 locomotive      441.2 to 572.8 m  fits, with 495.1 m to spare
    Over   South   10 cars + 1 locomotive  441.199 to 572.799 m  fits, with 495.1 m to spare; blocks Sand

    """
  expect_outcome(yard, CommandResult { stdout })
}

test "a train that has to block takes the place where it blocks the fewest" with scenarios {
  yard = """
    {iron_ore_settings}
    siding North at 0 100 heading 0 locomotives 1
      straight 200.05
      switch N1 facing left radius 210 angle 10
      straight 200.05
      switch N2 facing left radius 210 angle 10
      straight 60
      buffer
    siding Fuel from N1 locomotives 0
      curve right radius 210 angle 10
      straight 80
      buffer
    siding Sand from N2 locomotives 0
      curve right radius 210 angle 10
      straight 80
      buffer
    siding South at 0 0 heading 0 locomotives 1
      straight 200.05
      switch S1 facing left radius 210 angle 10
      straight 200.05
      switch S2 facing left radius 210 angle 10
      straight 60
      buffer
    siding Wash from S1 locomotives 0
      curve right radius 210 angle 10
      straight 80
      buffer
    siding Repair from S2 locomotives 0
      curve right radius 210 angle 10
      straight 80
      buffer
    allow North to block Fuel
    allow North to block Sand
    allow South to block Repair
    allow South to block Wash
    train Mid on North locomotives 1 cars 27
    train Full on South locomotives 1 cars 44
    """
  stdout = """
    Yard

    Track       Rails  Adjustable straight  End
    North   533.590 m                    -  buffer stop
    Fuel    153.304 m                    -  buffer stop
    Sand    153.304 m                    -  buffer stop
    South   533.590 m                    -  buffer stop
    Wash    153.304 m                    -  buffer stop
    Repair  153.304 m                    -  buffer stop

    Siding  Stopping limits   Usable  Capacity
    North      5 to 528.5 m  523.5 m  45 cars + 1 locomotive
    Fuel    40.7 to 148.3 m  107.6 m  9 cars
    Sand    40.7 to 148.3 m  107.6 m  9 cars
    South      5 to 528.5 m  523.5 m  45 cars + 1 locomotive
    Wash    40.7 to 148.3 m  107.6 m  9 cars
    Repair  40.7 to 148.3 m  107.6 m  9 cars

    Siding  Blocking nothing   Usable  Capacity
    North         5 to 181 m    176 m  14 cars + 1 locomotive
    North   241.2 to 417.8 m  176.6 m  14 cars + 1 locomotive
    North     478 to 528.5 m   50.5 m  2 cars + 1 locomotive
    South         5 to 181 m    176 m  14 cars + 1 locomotive
    South   241.2 to 417.8 m  176.6 m  14 cars + 1 locomotive
    South     478 to 528.5 m   50.5 m  2 cars + 1 locomotive

    Train  Siding  Consist                        Stands at  Verdict
    Mid    North   27 cars + 1 locomotive  100.9 to 417.8 m  fits, with 206.6 m to spare; blocks Fuel
    Full   South   44 cars + 1 locomotive   26.3 to 528.5 m  fits, with 21.3 m to spare; blocks Wash, Repair

    """
  expect_outcome(yard, CommandResult { stdout })
}

test "a track that branches from an allowed one still sets a limit" with scenarios {
  yard = """
    {iron_ore_settings}
    siding Road at 0 0 heading 0 locomotives 1
      straight 100.05
      switch A facing left radius 210 angle 10
      straight 260
      buffer
    track Lead from A
      straight 40
      switch B facing right radius 210 angle 10
      straight 30
    siding Wash from B locomotives 0
      curve right radius 210 angle 30
      straight 150
      buffer
    allow Road to block Lead
    train Ore on Road locomotives 1 cars 30
    """
  stdout = """
    Yard

    Track      Rails  Adjustable straight  End
    Road   396.795 m                    -  buffer stop
    Lead   143.397 m                    -  open
    Wash   296.608 m                    -  buffer stop

    Siding   Stopping limits   Usable  Capacity
    Road        5 to 274.1 m  269.1 m  22 cars + 1 locomotive
    Wash    122.1 to 291.6 m  169.5 m  15 cars

    Siding  Blocking nothing   Usable  Capacity
    Road           5 to 81 m     76 m  4 cars + 1 locomotive
    Road      141 to 274.1 m  133.1 m  10 cars + 1 locomotive

    Train  Siding  Consist                        Stands at  Verdict
    Ore    Road    30 cars + 1 locomotive  -75.5 to 274.1 m  DOES NOT FIT: 80.5 m too long

    """
  expect_outcome(yard, CommandResult { exit_code: 1, stdout })
}

test "a spur that may block its main line still keeps the end margin" with scenarios {
  yard = """
    {iron_ore_settings}
    track Main at 0 0 heading 0
      straight 2
      switch W facing left radius 210 angle 10
      straight 300
    siding Spur from W locomotives 1
      curve right radius 210 angle 10
      straight 150
      buffer
    allow Spur to block Main
    train Ore on Spur locomotives 1 cars 16
    """
  stdout = """
    Yard

    Track      Rails  Adjustable straight  End
    Main   338.745 m                    -  open
    Spur   223.304 m                    -  buffer stop

    Siding  Stopping limits   Usable  Capacity
    Spur       3 to 218.3 m  215.3 m  17 cars + 1 locomotive

    Siding  Blocking nothing   Usable  Capacity
    Spur     40.7 to 218.3 m  177.6 m  14 cars + 1 locomotive

    Train  Siding  Consist                       Stands at  Verdict
    Ore    Spur    16 cars + 1 locomotive  21.3 to 218.3 m  fits, with 18.3 m to spare; blocks Main

    """
  expect_outcome(yard, CommandResult { stdout })
}

test "an allow line that can't be used is refused by its number" with scenarios {
  road = """
    {iron_ore_settings}
    siding Road at 0 0 heading 0 locomotives 1
      straight 100
      switch A facing left radius 210 angle 10
      straight 200
      buffer
    """
  fuel = """
    siding Fuel from A locomotives 0
      curve right radius 210 angle 10
      straight 150
      buffer
    """
  (yard, message): (Text, Str) = each(
    (
      "{road}\n{fuel}\nallow Road to block Fuel\nallow Fuel to block Road",
      "15: Road is allowed to block Fuel, and two sidings can't block each other",
    ),
    ("{road}\nallow Road to block Fuel\n{fuel}", "10: no track named Fuel is listed above"),
  )
  expect_outcome(yard, refusal("a.yard:{message}"))
}

test "two rakes share a loop, one on each side of a spur's switch" with scenarios {
  yard = """
    {gidgee}
    train Rake-A on Loop locomotives 2 cars 100 at 100
    train Rake-B on Loop locomotives 2 cars 120 at 1500
    """
  stdout = """
    {gidgee_tables}
    Train   Siding  Consist                          Stands at  Verdict
    Rake-A  Loop    100 cars + 2 locomotives   100 to 1235.2 m  fits, with 447.3 m to spare
    Rake-B  Loop    120 cars + 2 locomotives  1500 to 2853.2 m  fits, with 447.3 m to spare

    """
  expect_outcome(yard, CommandResult { stdout })
}

test "each train on a siding names only what it blocks itself" with scenarios {
  yard = """
    {gidgee}
    train Ore on Loop locomotives 2 cars 120 at 400
    train Defects on Spur locomotives 0 cars 6
    train Ballast on Loop locomotives 1 cars 30 at 2500
    """
  stdout = """
    {gidgee_tables}
    Train    Siding  Consist                          Stands at  Verdict
    Ore      Loop    120 cars + 2 locomotives   400 to 1753.2 m  fits, with 1232.9 m to spare; blocks Spur
    Ballast  Loop    30 cars + 1 locomotive    2500 to 2849.6 m  fits, with 1232.9 m to spare
    Defects  Spur    6 cars                    145.9 to 211.3 m  fits, with 106.6 m to spare

    """
  expect_outcome(yard, CommandResult { stdout })
}

const storage: Text = """
  yard Storage roads
  {settings}
  siding North at 0 10 heading 0 locomotives 1
    straight 500
    buffer
  siding South at 0 0 heading 0 locomotives 0
    straight 300
    buffer
  """

const storage_tables = """
  Storage roads

  Track      Rails  Adjustable straight  End
  North  500.000 m                    -  buffer stop
  South  300.000 m                    -  buffer stop

  Siding  Stopping limits  Usable  Capacity
  North        3 to 497 m   494 m  42 cars + 1 locomotive
  South        3 to 297 m   294 m  26 cars

  """

test "trains are reported by siding, and then as they're listed" with scenarios {
  yard = """
    {storage}
    train Scrap on South locomotives 0 cars 5 at 200
    train Wheels on North locomotives 0 cars 8 at 200.25
    train Brakes on North locomotives 0 cars 10 at 387
    train Spares on South locomotives 0 cars 4 at 20
    train Shunter on North locomotives 1 cars 0 at 3
    """
  stdout = """
    {storage_tables}
    Train    Siding  Consist                         Stands at  Verdict
    Wheels   North   8 cars                 200.25 to 288.25 m  fits, with 274 m to spare
    Brakes   North   10 cars                      387 to 497 m  fits, with 274 m to spare
    Shunter  North   0 cars + 1 locomotive           3 to 25 m  fits, with 274 m to spare
    Scrap    South   5 cars                       200 to 255 m  fits, with 195 m to spare
    Spares   South   4 cars                         20 to 64 m  fits, with 195 m to spare

    """
  expect_outcome(yard, CommandResult { stdout })
}

test "a train that's past a limit takes nothing from what's to spare" with scenarios {
  yard = """
    yard Crossing loop
    {settings}
    {passing_loop}
    train Ore on Loop locomotives 1 cars 10 at 50
    train Fuel on Loop locomotives 1 cars 6 at 350
    """
  stdout = """
    Crossing loop

    Track      Rails  Adjustable straight  End
    Main   569.991 m                    -  open
    Loop   470.698 m            331.072 m  closed

    Siding  Stopping limits   Usable  Capacity
    Loop    39.3 to 431.4 m  392.1 m  31 cars + 2 locomotives

    Train  Siding  Consist                    Stands at  Verdict
    Ore    Loop    10 cars + 1 locomotive   50 to 182 m  fits, with 260.1 m to spare
    Fuel   Loop    6 cars + 1 locomotive   350 to 438 m  DOES NOT FIT: 6.6 m past a limit

    """
  expect_outcome(yard, CommandResult { exit_code: 1, stdout })
}

test "the first of three trains is a millimeter past a limit" with scenarios {
  yard = """
    {storage}
    train Early on North locomotives 0 cars 4 at 2.999
    train Middle on North locomotives 1 cars 9 at 150
    train Late on North locomotives 0 cars 7 at 400
    """
  stdout = """
    {storage_tables}
    Train   Siding  Consist                        Stands at  Verdict
    Early   North   4 cars                 2.999 to 46.999 m  DOES NOT FIT: 0.001 m past a limit
    Middle  North   9 cars + 1 locomotive       150 to 271 m  fits, with 296 m to spare
    Late    North   7 cars                      400 to 477 m  fits, with 296 m to spare

    """
  expect_outcome(yard, CommandResult { exit_code: 1, stdout })
}

test "a train with no place can't join others, or be joined" with scenarios {
  joining = """
    train Wheels on North locomotives 0 cars 8 at 20
    train Brakes on North locomotives 0 cars 4 at 200
    train Shunter on North locomotives 1 cars 0
    train Scrap on South locomotives 0 cars 5
    """
  joined = """
    train Wheels on North locomotives 0 cars 8
    train Scrap on South locomotives 0 cars 5
    train Brakes on North locomotives 0 cars 4 at 20
    train Shunter on North locomotives 1 cars 0 at 200
    """
  expected = refusal("a.yard:14: to share North, each train needs an 'at'")
  expect_outcome("{storage}\n{each(joining, joined)}", expected)
}

test "two trains without the clearance between them don't fit, and name nothing that they block"
    with scenarios {
  yard = """
    {gidgee}
    train Rake-A on Loop locomotives 2 cars 120 at 100
    train Rake-B on Loop locomotives 2 cars 100 at 1453.7
    train Ballast on Loop locomotives 0 cars 10 at 2800
    """
  stdout = """
    {gidgee_tables}
    Train    Siding  Consist                            Stands at  Verdict
    Rake-A   Loop    120 cars + 2 locomotives     100 to 1453.2 m  DOES NOT FIT: too close to Rake-B
    Rake-B   Loop    100 cars + 2 locomotives  1453.7 to 2588.9 m  DOES NOT FIT: too close to Rake-A
    Ballast  Loop    10 cars                       2800 to 2909 m  fits, with 2826.7 m to spare

    """
  expect_outcome(yard, CommandResult { exit_code: 1, stdout })
}

test "a main line that's listed only as far as its switch still has traffic beyond it"
    with scenarios {
  yard = """
    {iron_ore_settings}
    track Main at 0 0 heading 0
      straight 100
      switch W facing left radius 190 angle 1:12
    siding Spur from W locomotives 0
      straight 300
      buffer
    train Ore on Spur locomotives 0 cars 25
    """
  stdout = """
    Yard

    Track      Rails  Adjustable straight  End
    Main   115.806 m                    -  open
    Spur   315.797 m                    -  buffer stop

    Siding  Stopping limits   Usable  Capacity
    Spur    54.8 to 310.7 m  255.9 m  23 cars

    Train  Siding  Consist        Stands at  Verdict
    Ore    Spur    25 cars  38.2 to 310.7 m  DOES NOT FIT: 16.6 m too long

    """
  expect_outcome(yard, CommandResult { exit_code: 1, stdout })
}

test "traffic runs back from a main line's start, but not past its buffer stop" with scenarios {
  yard = """
    {iron_ore_settings}
    track Main at 0 0 heading 0
      switch W trailing left radius 190 angle 1:12
      straight 200
      switch E facing left radius 190 angle 1:12
      straight 12
      buffer
    siding West from W locomotives 0
      straight 300
      buffer
    siding East from E locomotives 0
      straight 300
      buffer
    """
  stdout = """
    Yard

    Track      Rails  Adjustable straight  End
    Main   243.612 m                    -  buffer stop
    West   315.797 m                    -  buffer stop
    East   315.797 m                    -  buffer stop

    Siding  Stopping limits   Usable  Capacity
    West    54.8 to 310.7 m  255.9 m  23 cars
    East    28.5 to 310.7 m  282.2 m  25 cars

    """
  expect_outcome(yard, CommandResult { stdout })
}

test "a train doesn't fit under one that's past a limit" with scenarios {
  yard = """
    {mulga_flat_tracks}
    train Done on Repair locomotives 0 cars 3 at 240
    train Scrap on Repair locomotives 0 cars 4 at 265
    """
  stdout = """
    Mulga Flat ore sidings

    Track       Rails  Adjustable straight  End
    Main    814.632 m                    -  open
    Road-3  756.752 m            419.314 m  closed
    Road-2  562.570 m            515.315 m  closed
    Road-1  658.571 m            611.316 m  closed
    Fuel    227.255 m                    -  buffer stop
    Repair  303.180 m                    -  buffer stop

    Siding   Stopping limits   Usable  Capacity
    Road-3  139.9 to 616.9 m    477 m  39 cars + 2 locomotives
    Road-2   43.2 to 519.4 m  476.2 m  39 cars + 2 locomotives
    Road-1   43.2 to 615.4 m  572.2 m  48 cars + 2 locomotives
    Fuel     43.2 to 222.2 m    179 m  14 cars + 1 locomotive
    Repair   38.3 to 298.1 m  259.8 m  23 cars

    Train  Siding  Consist       Stands at  Verdict
    Done   Repair  3 cars   240 to 272.7 m  DOES NOT FIT: too close to Scrap
    Scrap  Repair  4 cars   265 to 308.6 m  DOES NOT FIT: 10.5 m past a limit

    """
  expect_outcome(yard, CommandResult { exit_code: 1, stdout })
}

test "a train needs just the clearance from one that's too long or past a limit" with scenarios {
  yard = """
    {iron_ore_settings}
    siding North at 0 0 heading 0 locomotives 0
      straight 300
      buffer
    siding South at 0 -10 heading 0 locomotives 0
      straight 100
      buffer
    train Early on North locomotives 0 cars 3 at 2
    train Exact on North locomotives 0 cars 2 at 35.3
    train Near on North locomotives 0 cars 2 at 247.601
    train Late on North locomotives 0 cars 3 at 270
    train Under on South locomotives 0 cars 1 at 40
    train Long on South locomotives 0 cars 9 at 1
    """
  stdout = """
    Yard

    Track      Rails  Adjustable straight  End
    North  300.000 m                    -  buffer stop
    South  100.000 m                    -  buffer stop

    Siding  Stopping limits  Usable  Capacity
    North        5 to 295 m   290 m  26 cars
    South         5 to 95 m    90 m  8 cars

    Train  Siding  Consist             Stands at  Verdict
    Early  North   3 cars            2 to 34.7 m  DOES NOT FIT: 3 m past a limit
    Exact  North   2 cars         35.3 to 57.1 m  fits, with 268.2 m to spare
    Near   North   2 cars   247.601 to 269.401 m  DOES NOT FIT: too close to Late
    Late   North   3 cars         270 to 302.7 m  DOES NOT FIT: 7.7 m past a limit
    Under  South   1 car            40 to 50.9 m  DOES NOT FIT: too close to Long
    Long   South   9 cars            1 to 99.1 m  DOES NOT FIT: 8.1 m too long

    """
  expect_outcome(yard, CommandResult { exit_code: 1, stdout })
}

test "a join that misses only in angle is headed with the angle" with scenarios {
  askew = passing_loop.replace("200 angle 10\n  join", "199.2 angle 10.02\n  join")
  yard = """
    yard Crossing loop
    {settings}
    {askew}
    train Ore on Loop locomotives 2 cars 31
    """
  stdout = """
    Crossing loop

    Track                Rails  Adjustable straight  End
    Main             569.991 m                    -  open
    Loop             435.793 m            331.143 m  GAP 0.02°
    the branch of E   34.907 m                    -  open

    Siding  Stopping limits   Usable  Capacity
    Loop    39.3 to 417.1 m  377.8 m  30 cars + 2 locomotives

    Train  Siding  Consist                        Stands at  Verdict
    Ore    Loop    31 cars + 2 locomotives  32.1 to 417.1 m  DOES NOT FIT: 7.2 m too long

    Loop misses switch E: it ends 0.02° askew to the right.

    """
  expect_outcome(yard, CommandResult { exit_code: 1, stdout })
}

test "a loop that closes only within the tolerance keeps its last car" with scenarios {
  yard = """
    {iron_ore_settings}
    track Main at 0 0 heading 0
      straight 100
      switch W facing left radius 1200 angle 1:12
      straight 986.95
      switch E trailing left radius 1200 angle 1:12
      straight 100
    siding Loop from W locomotives 2
      curve right radius 1200 angle 1:12
      straight adjustable
      curve right radius 1198 angle 4.77
      join E
    train Ore on Loop locomotives 2 cars 87
    """
  stdout = """
    Yard

    Track       Rails  Adjustable straight  End
    Main   1386.604 m                    -  open
    Loop   1187.064 m            788.019 m  closed

    Siding   Stopping limits   Usable  Capacity
    Loop    96.7 to 1090.3 m  993.6 m  87 cars + 2 locomotives

    Train  Siding  Consist                         Stands at  Verdict
    Ore    Loop    87 cars + 2 locomotives  96.8 to 1090.3 m  fits, with 0.1 m to spare

    """
  expect_outcome(yard, CommandResult { stdout })
}

test "a balloon loop is closed on its own switch, and keeps clear of itself" with scenarios {
  yard = """
    yard Mine balloon
    {iron_ore_settings}
    siding Balloon at 665000 7750000 heading 35 locomotives 3
      straight 200
      switch B facing left radius 300 angle 30
      straight 1039.23
      curve left radius 300 angle 210
      straight adjustable
      join B
    train Ore on Balloon locomotives 3 cars 240
    """
  stdout = """
    Mine balloon

    Track         Rails  Adjustable straight  End
    Balloon  3695.867 m           1039.230 m  closed

    Siding     Stopping limits    Usable  Capacity
    Balloon  248.6 to 3647.4 m  3398.8 m  305 cars + 3 locomotives

    Train  Siding   Consist                           Stands at  Verdict
    Ore    Balloon  240 cars + 3 locomotives  963.6 to 3647.4 m  fits, with 715 m to spare

    """
  with_tool(() => {
    expect run_command("-", input: yard) == CommandResult { stdout }
  })
}

test "a loop that misses sideways has a gap, and still holds its train" with scenarios {
  yard = """
    {iron_ore_settings}
    track Main at 0 0 heading 0
      straight 50
      switch W facing left radius 210 angle 10
      straight 400
      switch E trailing left radius 210 angle 10
      straight 50
    siding Loop from W locomotives 2
      curve right radius 210 angle 10
      straight adjustable
      curve right radius 260 angle 10
      join E
    train Ore on Loop locomotives 2 cars 20
    """
  stdout = """
    Yard

    Track                Rails  Adjustable straight  End
    Main             573.490 m                    -  open
    Loop             437.626 m            318.944 m  GAP 0.76 m
    the branch of E   36.652 m                    -  open

    Siding  Stopping limits   Usable  Capacity
    Loop    40.7 to 418.4 m  377.7 m  30 cars + 2 locomotives

    Train  Siding  Consist                         Stands at  Verdict
    Ore    Loop    20 cars + 2 locomotives  155.2 to 418.4 m  fits, with 114.5 m to spare

    Loop misses switch E: it ends 0.132 m too far, 0.748 m to the right.

    """
  expect_outcome(yard, CommandResult { exit_code: 1, stdout })
}

test "a siding is left with no room by the least amount" with scenarios {
  yard = """
    {iron_ore_settings}
    track Main at 0 0 heading 0
      straight 100
    siding Beside at 0 3.899 heading 0 locomotives 1
      straight 100
    siding Exact at 0 -3.9 heading 0 locomotives 1
      straight 100
    siding Tiny at 0 50 heading 0 locomotives 0
      straight 20.8
    siding Short at 0 100 heading 0 locomotives 2
      straight 55.1
    allow Beside to block Main
    train Works on Beside locomotives 1 cars 2
    train Lost on Tiny locomotives 0 cars 1
    train Pair on Short locomotives 2 cars 0
    """
  stdout = """
    Yard

    Track       Rails  Adjustable straight  End
    Main    100.000 m                    -  open
    Beside  100.000 m                    -  open
    Exact   100.000 m                    -  open
    Tiny     20.800 m                    -  open
    Short    55.100 m                    -  open

    Siding  Stopping limits  Usable  Capacity
    Beside        5 to 95 m    90 m  6 cars + 1 locomotive
    Exact         5 to 95 m    90 m  6 cars + 1 locomotive
    Tiny               none       -  0 cars (nowhere to stand clear)
    Short       5 to 50.1 m  45.1 m  0 cars (no room for 2 locomotives)

    Siding  Blocking nothing  Usable  Capacity
    Beside              none       -  0 cars (nowhere to stand clear)

    Train  Siding  Consist                     Stands at  Verdict
    Works  Beside  2 cars + 1 locomotive    50.6 to 95 m  fits, with 45.6 m to spare; blocks Main
    Lost   Tiny    1 car                     0 to 10.9 m  DOES NOT FIT: nowhere to stand clear
    Pair   Short   0 cars + 2 locomotives  4.9 to 50.1 m  DOES NOT FIT: 0.1 m too long

    """
  expect_outcome(yard, CommandResult { exit_code: 1, stdout })
}

test "trains that have the clearance along the rails can be too close on a curve" with scenarios {
  yard = """
    {iron_ore_settings}
    siding Bend at 0 0 heading 0 locomotives 1
      curve left radius 150 angle 170
      buffer
    train A on Bend locomotives 2 cars 3 at 10
    train B on Bend locomotives 3 cars 2 at 88.55
    train C on Bend locomotives 1 cars 4 at 250
    train D on Bend locomotives 2 cars 1 at 317.1
    """
  stdout = """
    Yard

    Track      Rails  Adjustable straight  End
    Bend   445.059 m                    -  buffer stop

    Siding  Stopping limits  Usable  Capacity
    Bend         5 to 440 m   435 m  37 cars + 1 locomotive

    Train  Siding  Consist                         Stands at  Verdict
    A      Bend    3 cars + 2 locomotives       10 to 87.9 m  DOES NOT FIT: too close to B
    B      Bend    2 cars + 3 locomotives  88.55 to 178.15 m  DOES NOT FIT: too close to A
    C      Bend    4 cars + 1 locomotive      250 to 316.2 m  fits, with 312.7 m to spare
    D      Bend    1 car + 2 locomotives    317.1 to 373.2 m  fits, with 312.7 m to spare

    """
  expect_outcome(yard, CommandResult { exit_code: 1, stdout })
}

test "a train that hangs over an end is too close to one that it lies across" with scenarios {
  yard = """
    {iron_ore_settings}
    siding Hook at 0 0 heading 0 locomotives 0
      straight 300
      curve left radius 100 angle 270
      straight 80
      buffer
    train Away on Hook locomotives 1 cars 4 at 20
    train Under on Hook locomotives 1 cars 4 at 160
    train Over on Hook locomotives 1 cars 6 at 800
    """
  stdout = """
    Yard

    Track      Rails  Adjustable straight  End
    Hook   851.239 m                    -  buffer stop

    Siding  Stopping limits   Usable  Capacity
    Hook       5 to 846.2 m  841.2 m  77 cars

    Train  Siding  Consist                     Stands at  Verdict
    Away   Hook    4 cars + 1 locomotive    20 to 86.2 m  fits, with 775 m to spare
    Under  Hook    4 cars + 1 locomotive  160 to 226.2 m  DOES NOT FIT: too close to Over
    Over   Hook    6 cars + 1 locomotive    800 to 888 m  DOES NOT FIT: 41.8 m past a limit

    """
  expect_outcome(yard, CommandResult { exit_code: 1, stdout })
}

test "a train on a siding's shorter clear stretch is past a limit" with scenarios {
  yard = """
    {iron_ore_settings}
    track Across at 120 -50 heading 90
      straight 100
    siding Long at 0 0 heading 0 locomotives 1
      straight 400
      buffer
    train Cut on Long locomotives 0 cars 5 at 20
    """
  stdout = """
    Yard

    Track       Rails  Adjustable straight  End
    Across  100.000 m                    -  open
    Long    400.000 m                    -  buffer stop

    Siding  Stopping limits   Usable  Capacity
    Long     122.3 to 395 m  272.7 m  22 cars + 1 locomotive

    Train  Siding  Consist     Stands at  Verdict
    Cut    Long    5 cars   20 to 74.5 m  DOES NOT FIT: 102.3 m past a limit

    """
  expect_outcome(yard, CommandResult { exit_code: 1, stdout })
}

test "where only a locomotive would foul, cars block if they take up the length of one"
    with scenarios {
  yard = """
    {iron_ore_settings}
    track Inner at 0 -100 heading 0
      curve left radius 100 angle 90
    siding Outer at 0 -104.27 heading 0 locomotives 0
      curve left radius 104.27 angle 60
      buffer
    allow Outer to block Inner
    train Cut on Outer locomotives 0 cars 2 at 5
    train Rake on Outer locomotives 0 cars 3 at 50
    """
  stdout = """
    Yard

    Track      Rails  Adjustable straight  End
    Inner  157.080 m                    -  open
    Outer  109.191 m                    -  buffer stop

    Siding  Stopping limits  Usable  Capacity
    Outer      5 to 104.1 m  99.1 m  9 cars

    Siding  Blocking nothing  Usable  Capacity
    Outer        5 to 27.5 m  22.5 m  2 cars
    Outer    86.6 to 104.1 m  17.5 m  1 car

    Train  Siding  Consist     Stands at  Verdict
    Cut    Outer   2 cars    5 to 26.8 m  fits, with 44.6 m to spare
    Rake   Outer   3 cars   50 to 82.7 m  fits, with 44.6 m to spare; blocks Inner

    """
  expect_outcome(yard, CommandResult { stdout })
}

test "a clearance of 0 is refused" with scenarios {
  file = """
    {iron_ore_settings.replace("clearance 0.6", "clearance 0")}
    siding Road at 0 0 heading 0 locomotives 0
      straight 100
    """
  message = "a.yard:1: expected meters from 0.001 to 10, with at most 3 decimals, but found '0'"
  expect_outcome(file, refusal(message))
}
