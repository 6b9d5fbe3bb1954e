// A long loop that may block its spur, and the tables that its report begins with.
import ../samples { iron_ore_settings }

pub const gidgee_loop: Text = """
  yard Gidgee passing loop
  {iron_ore_settings}
  track Main at 0 0 heading 0
    straight 100
    switch W facing left radius 300 angle 8
    straight 2950
    switch E trailing left radius 300 angle 8
    straight 100
  siding Loop from W locomotives 3
    curve right radius 300 angle 8
    straight 1200
    switch S facing left radius 190 angle 10
    straight adjustable
    curve right radius 300 angle 8
    join E
  siding Spur from S locomotives 0
    curve right radius 190 angle 10
    straight 150
    buffer
  allow Loop to block Spur
  """

pub const gidgee_tables = """
  Gidgee passing loop

  Track       Rails  Adjustable straight  End
  Main   3233.912 m                    -  open
  Loop   3034.456 m           1633.659 m  closed
  Spur    216.323 m                    -  buffer stop

  Siding   Stopping limits    Usable  Capacity
  Loop    49.4 to 2985.1 m  2935.7 m  263 cars + 3 locomotives
  Spur     39.3 to 211.3 m     172 m  15 cars

  Siding    Blocking nothing    Usable  Capacity
  Loop      49.4 to 1264.7 m  1215.3 m  105 cars + 3 locomotives
  Loop    1323.6 to 2985.1 m  1661.5 m  146 cars + 3 locomotives

  """
