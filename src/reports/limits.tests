// Whole reports on what sets a siding's limits, and on the trains that they rule out.
import server/scenarios { CommandResult }
import ../main { expect_outcome }
import ../samples { iron_ore_settings }

test "a main line that's listed only as far as its switch still has traffic beyond it"
    with scenarios {
  yard = """
    {iron_ore_settings}
    track Main at 0 0 heading 0
      straight 100
      switch W facing left radius 190 angle 1:12
    siding Spur from W locomotives 0
      straight 300
      buffer
    train Ore on Spur locomotives 0 cars 25
    """
  stdout = """
    Yard

    Track      Rails  Adjustable straight  End
    Main   115.806 m                    -  open
    Spur   315.797 m                    -  buffer stop

    Siding  Stopping limits   Usable  Capacity
    Spur    54.8 to 310.7 m  255.9 m  23 cars

    Train  Siding  Consist        Stands at  Verdict
    Ore    Spur    25 cars  38.2 to 310.7 m  DOES NOT FIT: 16.6 m too long

    """
  expect_outcome(yard, CommandResult { exit_code: 1, stdout })
}

test "traffic runs back from a main line's start, but not past its buffer stop" with scenarios {
  yard = """
    {iron_ore_settings}
    track Main at 0 0 heading 0
      switch W trailing left radius 190 angle 1:12
      straight 200
      switch E facing left radius 190 angle 1:12
      straight 12
      buffer
    siding West from W locomotives 0
      straight 300
      buffer
    siding East from E locomotives 0
      straight 300
      buffer
    """
  stdout = """
    Yard

    Track      Rails  Adjustable straight  End
    Main   243.612 m                    -  buffer stop
    West   315.797 m                    -  buffer stop
    East   315.797 m                    -  buffer stop

    Siding  Stopping limits   Usable  Capacity
    West    54.8 to 310.7 m  255.9 m  23 cars
    East    28.5 to 310.7 m  282.2 m  25 cars

    """
  expect_outcome(yard, CommandResult { stdout })
}

test "a train on a siding's shorter clear stretch is past a limit" with scenarios {
  yard = """
    {iron_ore_settings}
    track Across at 120 -50 heading 90
      straight 100
    siding Long at 0 0 heading 0 locomotives 1
      straight 400
      buffer
    train Cut on Long locomotives 0 cars 5 at 20
    """
  stdout = """
    Yard

    Track       Rails  Adjustable straight  End
    Across  100.000 m                    -  open
    Long    400.000 m                    -  buffer stop

    Siding  Stopping limits   Usable  Capacity
    Long     122.3 to 395 m  272.7 m  22 cars + 1 locomotive

    Train  Siding  Consist     Stands at  Verdict
    Cut    Long    5 cars   20 to 74.5 m  DOES NOT FIT: 102.3 m past a limit

    """
  expect_outcome(yard, CommandResult { exit_code: 1, stdout })
}

test "a siding is left with no room by the least amount" with scenarios {
  yard = """
    {iron_ore_settings}
    track Main at 0 0 heading 0
      straight 100
    siding Beside at 0 3.899 heading 0 locomotives 1
      straight 100
    siding Exact at 0 -3.9 heading 0 locomotives 1
      straight 100
    siding Tiny at 0 50 heading 0 locomotives 0
      straight 20.8
    siding Short at 0 100 heading 0 locomotives 2
      straight 55.1
    allow Beside to block Main
    train Works on Beside locomotives 1 cars 2
    train Lost on Tiny locomotives 0 cars 1
    train Pair on Short locomotives 2 cars 0
    """
  stdout = """
    Yard

    Track       Rails  Adjustable straight  End
    Main    100.000 m                    -  open
    Beside  100.000 m                    -  open
    Exact   100.000 m                    -  open
    Tiny     20.800 m                    -  open
    Short    55.100 m                    -  open

    Siding  Stopping limits  Usable  Capacity
    Beside        5 to 95 m    90 m  6 cars + 1 locomotive
    Exact         5 to 95 m    90 m  6 cars + 1 locomotive
    Tiny               none       -  0 cars (nowhere to stand clear)
    Short       5 to 50.1 m  45.1 m  0 cars (no room for 2 locomotives)

    Siding  Blocking nothing  Usable  Capacity
    Beside              none       -  0 cars (nowhere to stand clear)

    Train  Siding  Consist                     Stands at  Verdict
    Works  Beside  2 cars + 1 locomotive    50.6 to 95 m  fits, with 45.6 m to spare; blocks Main
    Lost   Tiny    1 car                     0 to 10.9 m  DOES NOT FIT: nowhere to stand clear
    Pair   Short   0 cars + 2 locomotives  4.9 to 50.1 m  DOES NOT FIT: 0.1 m too long

    """
  expect_outcome(yard, CommandResult { exit_code: 1, stdout })
}
