// Reports on loops that close, and on those that miss.
import server/scenarios { CommandResult, run_command }
import ../main { expect_outcome, loop_yard, with_tool }
import ../samples { iron_ore_settings, passing_loop, settings }

test "a balloon loop is closed on its own switch, and keeps clear of itself" with scenarios {
  yard = """
    yard Mine balloon
    {iron_ore_settings}
    siding Balloon at 665000 7750000 heading 35 locomotives 3
      straight 200
      switch B facing left radius 300 angle 30
      straight 1039.23
      curve left radius 300 angle 210
      straight adjustable
      join B
    train Ore on Balloon locomotives 3 cars 240
    """
  stdout = """
    Mine balloon

    Track         Rails  Adjustable straight  End
    Balloon  3695.867 m           1039.230 m  closed

    Siding     Stopping limits    Usable  Capacity
    Balloon  248.6 to 3647.4 m  3398.8 m  305 cars + 3 locomotives

    Train  Siding   Consist                           Stands at  Verdict
    Ore    Balloon  240 cars + 3 locomotives  963.6 to 3647.4 m  fits, with 715 m to spare

    """
  with_tool(() => {
    expect run_command("-", input: yard) == CommandResult { stdout }
  })
}

test "a loop that closes only within the tolerance keeps its last car" with scenarios {
  yard = """
    {iron_ore_settings}
    track Main at 0 0 heading 0
      straight 100
      switch W facing left radius 1200 angle 1:12
      straight 986.95
      switch E trailing left radius 1200 angle 1:12
      straight 100
    siding Loop from W locomotives 2
      curve right radius 1200 angle 1:12
      straight adjustable
      curve right radius 1198 angle 4.77
      join E
    train Ore on Loop locomotives 2 cars 87
    """
  stdout = """
    Yard

    Track       Rails  Adjustable straight  End
    Main   1386.604 m                    -  open
    Loop   1187.064 m            788.019 m  closed

    Siding   Stopping limits   Usable  Capacity
    Loop    96.7 to 1090.3 m  993.6 m  87 cars + 2 locomotives

    Train  Siding  Consist                         Stands at  Verdict
    Ore    Loop    87 cars + 2 locomotives  96.8 to 1090.3 m  fits, with 0.1 m to spare

    """
  expect_outcome(yard, CommandResult { stdout })
}

test "a gap is reported with its size and direction, and exits with 1" with scenarios {
  with_tool(() => {
    outcome = run_command("-", input: loop_yard.replace("adjustable", "330"))
    expect outcome.exit_code == 1 and outcome.stdout.contains("  GAP 1.072 m\n")
    expect outcome.stdout.contains(
      "\nLoop misses switch E: it ends 1.056 m short, 0.186 m to the right.\n"
    )

    askew = loop_yard.replace("join E", "curve left radius 22 angle 0.02\njoin E")
    expect run_command("-", input: askew).stdout.contains("0.02° askew to the left.\n")
  })
}

test "a loop that misses sideways has a gap, and still holds its train" with scenarios {
  yard = """
    {iron_ore_settings}
    track Main at 0 0 heading 0
      straight 50
      switch W facing left radius 210 angle 10
      straight 400
      switch E trailing left radius 210 angle 10
      straight 50
    siding Loop from W locomotives 2
      curve right radius 210 angle 10
      straight adjustable
      curve right radius 260 angle 10
      join E
    train Ore on Loop locomotives 2 cars 20
    """
  stdout = """
    Yard

    Track                Rails  Adjustable straight  End
    Main             573.490 m                    -  open
    Loop             437.626 m            318.944 m  GAP 0.76 m
    the branch of E   36.652 m                    -  open

    Siding  Stopping limits   Usable  Capacity
    Loop    40.7 to 418.4 m  377.7 m  30 cars + 2 locomotives

    Train  Siding  Consist                         Stands at  Verdict
    Ore    Loop    20 cars + 2 locomotives  155.2 to 418.4 m  fits, with 114.5 m to spare

    Loop misses switch E: it ends 0.132 m too far, 0.748 m to the right.

    """
  expect_outcome(yard, CommandResult { exit_code: 1, stdout })
}

test "a join that misses only in angle is headed with the angle" with scenarios {
  askew = passing_loop.replace("200 angle 10\n  join", "199.2 angle 10.02\n  join")
  yard = """
    yard Crossing loop
    {settings}
    {askew}
    train Ore on Loop locomotives 2 cars 31
    """
  stdout = """
    Crossing loop

    Track                Rails  Adjustable straight  End
    Main             569.991 m                    -  open
    Loop             435.793 m            331.143 m  GAP 0.02°
    the branch of E   34.907 m                    -  open

    Siding  Stopping limits   Usable  Capacity
    Loop    39.3 to 417.1 m  377.8 m  30 cars + 2 locomotives

    Train  Siding  Consist                        Stands at  Verdict
    Ore    Loop    31 cars + 2 locomotives  32.1 to 417.1 m  DOES NOT FIT: 7.2 m too long

    Loop misses switch E: it ends 0.02° askew to the right.

    """
  expect_outcome(yard, CommandResult { exit_code: 1, stdout })
}
