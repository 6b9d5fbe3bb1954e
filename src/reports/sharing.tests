// Whole reports on yards whose trains share a siding.
import server/scenarios { CommandResult }
import ../main { expect_outcome, refusal }
import ../samples { iron_ore_settings, mulga_flat_tracks, passing_loop, settings }
import ./gidgee { gidgee_loop, gidgee_tables }

test "two rakes share a loop, one on each side of a spur's switch" with scenarios {
  yard = """
    {gidgee_loop}
    train Rake-A on Loop locomotives 2 cars 100 at 100
    train Rake-B on Loop locomotives 2 cars 120 at 1500
    """
  stdout = """
    {gidgee_tables}
    Train   Siding  Consist                          Stands at  Verdict
    Rake-A  Loop    100 cars + 2 locomotives   100 to 1235.2 m  fits, with 447.3 m to spare
    Rake-B  Loop    120 cars + 2 locomotives  1500 to 2853.2 m  fits, with 447.3 m to spare

    """
  expect_outcome(yard, CommandResult { stdout })
}

test "each train on a siding names only what it blocks itself" with scenarios {
  yard = """
    {gidgee_loop}
    train Ore on Loop locomotives 2 cars 120 at 400
    train Defects on Spur locomotives 0 cars 6
    train Ballast on Loop locomotives 1 cars 30 at 2500
    """
  stdout = """
    {gidgee_tables}
    Train    Siding  Consist                          Stands at  Verdict
    Ore      Loop    120 cars + 2 locomotives   400 to 1753.2 m  fits, with 1232.9 m to spare; blocks Spur
    Ballast  Loop    30 cars + 1 locomotive    2500 to 2849.6 m  fits, with 1232.9 m to spare
    Defects  Spur    6 cars                    145.9 to 211.3 m  fits, with 106.6 m to spare

    """
  expect_outcome(yard, CommandResult { stdout })
}

const storage: Text = """
  yard Storage roads
  {settings}
  siding North at 0 10 heading 0 locomotives 1
    straight 500
    buffer
  siding South at 0 0 heading 0 locomotives 0
    straight 300
    buffer
  """

const storage_tables = """
  Storage roads

  Track      Rails  Adjustable straight  End
  North  500.000 m                    -  buffer stop
  South  300.000 m                    -  buffer stop

  Siding  Stopping limits  Usable  Capacity
  North        3 to 497 m   494 m  42 cars + 1 locomotive
  South        3 to 297 m   294 m  26 cars

  """

test "trains are reported by siding, and then as they're listed" with scenarios {
  yard = """
    {storage}
    train Scrap on South locomotives 0 cars 5 at 200
    train Wheels on North locomotives 0 cars 8 at 200.25
    train Brakes on North locomotives 0 cars 10 at 387
    train Spares on South locomotives 0 cars 4 at 20
    train Shunter on North locomotives 1 cars 0 at 3
    """
  stdout = """
    {storage_tables}
    Train    Siding  Consist                         Stands at  Verdict
    Wheels   North   8 cars                 200.25 to 288.25 m  fits, with 274 m to spare
    Brakes   North   10 cars                      387 to 497 m  fits, with 274 m to spare
    Shunter  North   0 cars + 1 locomotive           3 to 25 m  fits, with 274 m to spare
    Scrap    South   5 cars                       200 to 255 m  fits, with 195 m to spare
    Spares   South   4 cars                         20 to 64 m  fits, with 195 m to spare

    """
  expect_outcome(yard, CommandResult { stdout })
}

test "a train that's past a limit takes nothing from what's to spare" with scenarios {
  yard = """
    yard Crossing loop
    {settings}
    {passing_loop}
    train Ore on Loop locomotives 1 cars 10 at 50
    train Fuel on Loop locomotives 1 cars 6 at 350
    """
  stdout = """
    Crossing loop

    Track      Rails  Adjustable straight  End
    Main   569.991 m                    -  open
    Loop   470.698 m            331.072 m  closed

    Siding  Stopping limits   Usable  Capacity
    Loop    39.3 to 431.4 m  392.1 m  31 cars + 2 locomotives

    Train  Siding  Consist                    Stands at  Verdict
    Ore    Loop    10 cars + 1 locomotive   50 to 182 m  fits, with 260.1 m to spare
    Fuel   Loop    6 cars + 1 locomotive   350 to 438 m  DOES NOT FIT: 6.6 m past a limit

    """
  expect_outcome(yard, CommandResult { exit_code: 1, stdout })
}

test "the first of three trains is a millimeter past a limit" with scenarios {
  yard = """
    {storage}
    train Early on North locomotives 0 cars 4 at 2.999
    train Middle on North locomotives 1 cars 9 at 150
    train Late on North locomotives 0 cars 7 at 400
    """
  stdout = """
    {storage_tables}
    Train   Siding  Consist                        Stands at  Verdict
    Early   North   4 cars                 2.999 to 46.999 m  DOES NOT FIT: 0.001 m past a limit
    Middle  North   9 cars + 1 locomotive       150 to 271 m  fits, with 296 m to spare
    Late    North   7 cars                      400 to 477 m  fits, with 296 m to spare

    """
  expect_outcome(yard, CommandResult { exit_code: 1, stdout })
}

test "a train with no place can't join others, or be joined" with scenarios {
  joining = """
    train Wheels on North locomotives 0 cars 8 at 20
    train Brakes on North locomotives 0 cars 4 at 200
    train Shunter on North locomotives 1 cars 0
    train Scrap on South locomotives 0 cars 5
    """
  joined = """
    train Wheels on North locomotives 0 cars 8
    train Scrap on South locomotives 0 cars 5
    train Brakes on North locomotives 0 cars 4 at 20
    train Shunter on North locomotives 1 cars 0 at 200
    """
  expected = refusal("a.yard:14: to share North, each train needs an 'at'")
  expect_outcome("{storage}\n{each(joining, joined)}", expected)
}

test "two trains without the clearance between them don't fit, and name nothing that they block"
    with scenarios {
  yard = """
    {gidgee_loop}
    train Rake-A on Loop locomotives 2 cars 120 at 100
    train Rake-B on Loop locomotives 2 cars 100 at 1453.7
    train Ballast on Loop locomotives 0 cars 10 at 2800
    """
  stdout = """
    {gidgee_tables}
    Train    Siding  Consist                            Stands at  Verdict
    Rake-A   Loop    120 cars + 2 locomotives     100 to 1453.2 m  DOES NOT FIT: too close to Rake-B
    Rake-B   Loop    100 cars + 2 locomotives  1453.7 to 2588.9 m  DOES NOT FIT: too close to Rake-A
    Ballast  Loop    10 cars                       2800 to 2909 m  fits, with 2826.7 m to spare

    """
  expect_outcome(yard, CommandResult { exit_code: 1, stdout })
}

test "trains that have the clearance along the rails can be too close on a curve" with scenarios {
  yard = """
    {iron_ore_settings}
    siding Bend at 0 0 heading 0 locomotives 1
      curve left radius 150 angle 170
      buffer
    train A on Bend locomotives 2 cars 3 at 10
    train B on Bend locomotives 3 cars 2 at 88.55
    train C on Bend locomotives 1 cars 4 at 250
    train D on Bend locomotives 2 cars 1 at 317.1
    """
  stdout = """
    Yard

    Track      Rails  Adjustable straight  End
    Bend   445.059 m                    -  buffer stop

    Siding  Stopping limits  Usable  Capacity
    Bend         5 to 440 m   435 m  37 cars + 1 locomotive

    Train  Siding  Consist                         Stands at  Verdict
    A      Bend    3 cars + 2 locomotives       10 to 87.9 m  DOES NOT FIT: too close to B
    B      Bend    2 cars + 3 locomotives  88.55 to 178.15 m  DOES NOT FIT: too close to A
    C      Bend    4 cars + 1 locomotive      250 to 316.2 m  fits, with 312.7 m to spare
    D      Bend    1 car + 2 locomotives    317.1 to 373.2 m  fits, with 312.7 m to spare

    """
  expect_outcome(yard, CommandResult { exit_code: 1, stdout })
}

test "a train doesn't fit under one that's past a limit" with scenarios {
  yard = """
    {mulga_flat_tracks}
    train Done on Repair locomotives 0 cars 3 at 240
    train Scrap on Repair locomotives 0 cars 4 at 265
    """
  stdout = """
    Mulga Flat ore sidings

    Track       Rails  Adjustable straight  End
    Main    814.632 m                    -  open
    Road-3  756.752 m            419.314 m  closed
    Road-2  562.570 m            515.315 m  closed
    Road-1  658.571 m            611.316 m  closed
    Fuel    227.255 m                    -  buffer stop
    Repair  303.180 m                    -  buffer stop

    Siding   Stopping limits   Usable  Capacity
    Road-3  139.9 to 616.9 m    477 m  39 cars + 2 locomotives
    Road-2   43.2 to 519.4 m  476.2 m  39 cars + 2 locomotives
    Road-1   43.2 to 615.4 m  572.2 m  48 cars + 2 locomotives
    Fuel     43.2 to 222.2 m    179 m  14 cars + 1 locomotive
    Repair   38.3 to 298.1 m  259.8 m  23 cars

    Train  Siding  Consist       Stands at  Verdict
    Done   Repair  3 cars   240 to 272.7 m  DOES NOT FIT: too close to Scrap
    Scrap  Repair  4 cars   265 to 308.6 m  DOES NOT FIT: 10.5 m past a limit

    """
  expect_outcome(yard, CommandResult { exit_code: 1, stdout })
}

test "a train needs just the clearance from one that's too long or past a limit" with scenarios {
  yard = """
    {iron_ore_settings}
    siding North at 0 0 heading 0 locomotives 0
      straight 300
      buffer
    siding South at 0 -10 heading 0 locomotives 0
      straight 100
      buffer
    train Early on North locomotives 0 cars 3 at 2
    train Exact on North locomotives 0 cars 2 at 35.3
    train Near on North locomotives 0 cars 2 at 247.601
    train Late on North locomotives 0 cars 3 at 270
    train Under on South locomotives 0 cars 1 at 40
    train Long on South locomotives 0 cars 9 at 1
    """
  stdout = """
    Yard

    Track      Rails  Adjustable straight  End
    North  300.000 m                    -  buffer stop
    South  100.000 m                    -  buffer stop

    Siding  Stopping limits  Usable  Capacity
    North        5 to 295 m   290 m  26 cars
    South         5 to 95 m    90 m  8 cars

    Train  Siding  Consist             Stands at  Verdict
    Early  North   3 cars            2 to 34.7 m  DOES NOT FIT: 3 m past a limit
    Exact  North   2 cars         35.3 to 57.1 m  fits, with 268.2 m to spare
    Near   North   2 cars   247.601 to 269.401 m  DOES NOT FIT: too close to Late
    Late   North   3 cars         270 to 302.7 m  DOES NOT FIT: 7.7 m past a limit
    Under  South   1 car            40 to 50.9 m  DOES NOT FIT: too close to Long
    Long   South   9 cars            1 to 99.1 m  DOES NOT FIT: 8.1 m too long

    """
  expect_outcome(yard, CommandResult { exit_code: 1, stdout })
}

test "a train that hangs over an end is too close to one that it lies across" with scenarios {
  yard = """
    {iron_ore_settings}
    siding Hook at 0 0 heading 0 locomotives 0
      straight 300
      curve left radius 100 angle 270
      straight 80
      buffer
    train Away on Hook locomotives 1 cars 4 at 20
    train Under on Hook locomotives 1 cars 4 at 160
    train Over on Hook locomotives 1 cars 6 at 800
    """
  stdout = """
    Yard

    Track      Rails  Adjustable straight  End
    Hook   851.239 m                    -  buffer stop

    Siding  Stopping limits   Usable  Capacity
    Hook       5 to 846.2 m  841.2 m  77 cars

    Train  Siding  Consist                     Stands at  Verdict
    Away   Hook    4 cars + 1 locomotive    20 to 86.2 m  fits, with 775 m to spare
    Under  Hook    4 cars + 1 locomotive  160 to 226.2 m  DOES NOT FIT: too close to Over
    Over   Hook    6 cars + 1 locomotive    800 to 888 m  DOES NOT FIT: 41.8 m past a limit

    """
  expect_outcome(yard, CommandResult { exit_code: 1, stdout })
}
