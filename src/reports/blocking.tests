// Whole reports on yards whose sidings may block other tracks.
import server/scenarios { CommandResult, run_command }
import ../main { expect_outcome, refusal, with_tool }
import ../samples { iron_ore_settings, settings, with_spur }
import ./gidgee { gidgee_loop, gidgee_tables }

test "a long train stands across a spur's switch" with scenarios {
  yard = """
    {gidgee_loop}
    train Ore on Loop locomotives 3 cars 240
    train Defects on Spur locomotives 0 cars 6
    """
  stdout = """
    {gidgee_tables}
    Train    Siding  Consist                           Stands at  Verdict
    Ore      Loop    240 cars + 3 locomotives  301.3 to 2985.1 m  fits, with 251.9 m to spare; blocks Spur
    Defects  Spur    6 cars                     145.9 to 211.3 m  fits, with 106.6 m to spare

    """
  expect_outcome(yard, CommandResult { stdout })
}

test "a verdict names the tracks that are blocked, in the order that they're listed"
    with scenarios {
  yard = """
    {settings}
    track Across at 400 -50 heading 90
      straight 100
    {with_spur}
    allow Long to block Spur
    allow Long to block Across
    train Ore on Long locomotives 0 cars 46
    """
  with_tool(() => {
    outcome = run_command("-", input: yard)
    expect outcome.exit_code == 0
    expect outcome.stdout.ends_with("  fits, with 5.4 m to spare; blocks Across, Spur\n")
  })
}

test "a siding that blocks something wherever it's used gets one row that says so" with scenarios {
  yard = """
    {settings}
    track Main at 0 0 heading 0
      straight 100
    siding Beside at 0 3 heading 0 locomotives 1
      straight 100
    siding Tiny at 0 50 heading 0 locomotives 0
      straight 16
    siding Short at 0 100 heading 0 locomotives 2
      straight 40
    allow Short to block Main
    allow Tiny to block Main
    allow Beside to block Main
    """
  with_tool(() => {
    expect run_command("-", input: yard).stdout.ends_with("""
      Siding  Blocking nothing  Usable  Capacity
      Beside              none       -  0 cars (nowhere to stand clear)
      Tiny                none       -  0 cars (nowhere to stand clear)
      Short          3 to 37 m    34 m  0 cars (no room for 2 locomotives)

      """)
  })
}

const two_roads: Text = """
  {iron_ore_settings}
  siding North at 0 100 heading 0 locomotives 1
    straight 400.05
    switch N facing left radius 210 angle 10
    straight 200
    buffer
  siding Fuel from N locomotives 0
    curve right radius 210 angle 10
    straight 150
    buffer
  siding South at 0 0 heading 0 locomotives 1
    straight 400.05
    switch S facing left radius 210 angle 10
    straight 200
    buffer
  siding Sand from S locomotives 0
    curve right radius 210 angle 10
    straight 150
    buffer
  allow North to block Fuel
  allow South to block Sand
  """

const two_roads_tables = """
  Yard

  Track      Rails  Adjustable straight  End
  North  636.795 m                    -  buffer stop
  Fuel   223.304 m                    -  buffer stop
  South  636.795 m                    -  buffer stop
  Sand   223.304 m                    -  buffer stop

  Siding  Stopping limits   Usable  Capacity
  North      5 to 631.7 m  626.7 m  55 cars + 1 locomotive
  Fuel    40.7 to 218.3 m  177.6 m  16 cars
  South      5 to 631.7 m  626.7 m  55 cars + 1 locomotive
  Sand    40.7 to 218.3 m  177.6 m  16 cars

  Siding  Blocking nothing   Usable  Capacity
  North         5 to 381 m    376 m  32 cars + 1 locomotive
  North   441.2 to 631.7 m  190.5 m  15 cars + 1 locomotive
  South         5 to 381 m    376 m  32 cars + 1 locomotive
  South   441.2 to 631.7 m  190.5 m  15 cars + 1 locomotive

  """

test "a train stands as far along as it can without blocking" with scenarios {
  yard = """
    {two_roads}
    train Long on North locomotives 1 cars 20
    train Short on South locomotives 1 cars 10
    """
  stdout = """
    {two_roads_tables}
    Train  Siding  Consist                        Stands at  Verdict
    Long   North   20 cars + 1 locomotive    140.4 to 381 m  fits, with 386.1 m to spare
    Short  South   10 cars + 1 locomotive  500.1 to 631.7 m  fits, with 495.1 m to spare

    """
  expect_outcome(yard, CommandResult { stdout })
}

test "a millimeter past a mark is enough to block" with scenarios {
  yard = """
    {two_roads}
    train Clear on North locomotives 1 cars 10 at 441.2
    train Over on South locomotives 1 cars 10 at 441.199
    """
  stdout = """
    {two_roads_tables}
    Train  Siding  Consist                            Stands at  Verdict
    Clear  North   10 cars + 1 locomotive      441.2 to 572.8 m  fits, with 495.1 m to spare
    Over   South   10 cars + 1 locomotive  441.199 to 572.799 m  fits, with 495.1 m to spare; blocks Sand

    """
  expect_outcome(yard, CommandResult { stdout })
}

test "a train that has to block takes the place where it blocks the fewest" with scenarios {
  yard = """
    {iron_ore_settings}
    siding North at 0 100 heading 0 locomotives 1
      straight 200.05
      switch N1 facing left radius 210 angle 10
      straight 200.05
      switch N2 facing left radius 210 angle 10
      straight 60
      buffer
    siding Fuel from N1 locomotives 0
      curve right radius 210 angle 10
      straight 80
      buffer
    siding Sand from N2 locomotives 0
      curve right radius 210 angle 10
      straight 80
      buffer
    siding South at 0 0 heading 0 locomotives 1
      straight 200.05
      switch S1 facing left radius 210 angle 10
      straight 200.05
      switch S2 facing left radius 210 angle 10
      straight 60
      buffer
    siding Wash from S1 locomotives 0
      curve right radius 210 angle 10
      straight 80
      buffer
    siding Repair from S2 locomotives 0
      curve right radius 210 angle 10
      straight 80
      buffer
    allow North to block Fuel
    allow North to block Sand
    allow South to block Repair
    allow South to block Wash
    train Mid on North locomotives 1 cars 27
    train Full on South locomotives 1 cars 44
    """
  stdout = """
    Yard

    Track       Rails  Adjustable straight  End
    North   533.590 m                    -  buffer stop
    Fuel    153.304 m                    -  buffer stop
    Sand    153.304 m                    -  buffer stop
    South   533.590 m                    -  buffer stop
    Wash    153.304 m                    -  buffer stop
    Repair  153.304 m                    -  buffer stop

    Siding  Stopping limits   Usable  Capacity
    North      5 to 528.5 m  523.5 m  45 cars + 1 locomotive
    Fuel    40.7 to 148.3 m  107.6 m  9 cars
    Sand    40.7 to 148.3 m  107.6 m  9 cars
    South      5 to 528.5 m  523.5 m  45 cars + 1 locomotive
    Wash    40.7 to 148.3 m  107.6 m  9 cars
    Repair  40.7 to 148.3 m  107.6 m  9 cars

    Siding  Blocking nothing   Usable  Capacity
    North         5 to 181 m    176 m  14 cars + 1 locomotive
    North   241.2 to 417.8 m  176.6 m  14 cars + 1 locomotive
    North     478 to 528.5 m   50.5 m  2 cars + 1 locomotive
    South         5 to 181 m    176 m  14 cars + 1 locomotive
    South   241.2 to 417.8 m  176.6 m  14 cars + 1 locomotive
    South     478 to 528.5 m   50.5 m  2 cars + 1 locomotive

    Train  Siding  Consist                        Stands at  Verdict
    Mid    North   27 cars + 1 locomotive  100.9 to 417.8 m  fits, with 206.6 m to spare; blocks Fuel
    Full   South   44 cars + 1 locomotive   26.3 to 528.5 m  fits, with 21.3 m to spare; blocks Wash, Repair

    """
  expect_outcome(yard, CommandResult { stdout })
}

test "a track that branches from an allowed one still sets a limit" with scenarios {
  yard = """
    {iron_ore_settings}
    siding Road at 0 0 heading 0 locomotives 1
      straight 100.05
      switch A facing left radius 210 angle 10
      straight 260
      buffer
    track Lead from A
      straight 40
      switch B facing right radius 210 angle 10
      straight 30
    siding Wash from B locomotives 0
      curve right radius 210 angle 30
      straight 150
      buffer
    allow Road to block Lead
    train Ore on Road locomotives 1 cars 30
    """
  stdout = """
    Yard

    Track      Rails  Adjustable straight  End
    Road   396.795 m                    -  buffer stop
    Lead   143.397 m                    -  open
    Wash   296.608 m                    -  buffer stop

    Siding   Stopping limits   Usable  Capacity
    Road        5 to 274.1 m  269.1 m  22 cars + 1 locomotive
    Wash    122.1 to 291.6 m  169.5 m  15 cars

    Siding  Blocking nothing   Usable  Capacity
    Road           5 to 81 m     76 m  4 cars + 1 locomotive
    Road      141 to 274.1 m  133.1 m  10 cars + 1 locomotive

    Train  Siding  Consist                        Stands at  Verdict
    Ore    Road    30 cars + 1 locomotive  -75.5 to 274.1 m  DOES NOT FIT: 80.5 m too long

    """
  expect_outcome(yard, CommandResult { exit_code: 1, stdout })
}

test "a spur that may block its main line still keeps the end margin" with scenarios {
  yard = """
    {iron_ore_settings}
    track Main at 0 0 heading 0
      straight 2
      switch W facing left radius 210 angle 10
      straight 300
    siding Spur from W locomotives 1
      curve right radius 210 angle 10
      straight 150
      buffer
    allow Spur to block Main
    train Ore on Spur locomotives 1 cars 16
    """
  stdout = """
    Yard

    Track      Rails  Adjustable straight  End
    Main   338.745 m                    -  open
    Spur   223.304 m                    -  buffer stop

    Siding  Stopping limits   Usable  Capacity
    Spur       3 to 218.3 m  215.3 m  17 cars + 1 locomotive

    Siding  Blocking nothing   Usable  Capacity
    Spur     40.7 to 218.3 m  177.6 m  14 cars + 1 locomotive

    Train  Siding  Consist                       Stands at  Verdict
    Ore    Spur    16 cars + 1 locomotive  21.3 to 218.3 m  fits, with 18.3 m to spare; blocks Main

    """
  expect_outcome(yard, CommandResult { stdout })
}

test "where only a locomotive would foul, cars block if they take up the length of one"
    with scenarios {
  yard = """
    {iron_ore_settings}
    track Inner at 0 -100 heading 0
      curve left radius 100 angle 90
    siding Outer at 0 -104.27 heading 0 locomotives 0
      curve left radius 104.27 angle 60
      buffer
    allow Outer to block Inner
    train Cut on Outer locomotives 0 cars 2 at 5
    train Rake on Outer locomotives 0 cars 3 at 50
    """
  stdout = """
    Yard

    Track      Rails  Adjustable straight  End
    Inner  157.080 m                    -  open
    Outer  109.191 m                    -  buffer stop

    Siding  Stopping limits  Usable  Capacity
    Outer      5 to 104.1 m  99.1 m  9 cars

    Siding  Blocking nothing  Usable  Capacity
    Outer        5 to 27.5 m  22.5 m  2 cars
    Outer    86.6 to 104.1 m  17.5 m  1 car

    Train  Siding  Consist     Stands at  Verdict
    Cut    Outer   2 cars    5 to 26.8 m  fits, with 44.6 m to spare
    Rake   Outer   3 cars   50 to 82.7 m  fits, with 44.6 m to spare; blocks Inner

    """
  expect_outcome(yard, CommandResult { stdout })
}

test "an allow line that can't be used is refused by its number" with scenarios {
  road = """
    {iron_ore_settings}
    siding Road at 0 0 heading 0 locomotives 1
      straight 100
      switch A facing left radius 210 angle 10
      straight 200
      buffer
    """
  fuel = """
    siding Fuel from A locomotives 0
      curve right radius 210 angle 10
      straight 150
      buffer
    """
  (yard, message): (Text, Str) = each(
    (
      "{road}\n{fuel}\nallow Road to block Fuel\nallow Fuel to block Road",
      "15: Road is allowed to block Fuel, and two sidings can't block each other",
    ),
    ("{road}\nallow Road to block Fuel\n{fuel}", "10: no track named Fuel is listed above"),
  )
  expect_outcome(yard, refusal("a.yard:{message}"))
}
