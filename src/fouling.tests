import ./samples { balloon, passing_loop, yard_of }

// Returns where a car would foul on the track that's listed last.
fn car_zones(tracks: Str) -> List<Zone> {
  yard = yard_of(tracks)
  laid = layout.lay_out(yard.tracks)
  Traffic(laid, yard.fleet)
    .fouling_zones(laid, yard.tracks.size - 1, yard.fleet.car, yard.clearance)
}

const main_line = "track Main at 0 0 heading 0\nstraight 300"

test "parallel straights are clear at exactly a car's width plus the clearance" {
  expect car_zones("{main_line}\ntrack Next at 0 3.8 heading 0\nstraight 300").is_empty()
  zones = car_zones("{main_line}\ntrack Next at 0 3.799 heading 0\nstraight 300")
  expect zones.map(zone => zone.foul) == [Foul { first: 0, last: 289, vehicle_length: 11 }]
}

test "a spacing that's clear on a straight fouls on a curve" {
  // A locomotive's corner reaches out to a radius of 101.900 m, and a car's middle cuts in 1.709 m,
  // so with the clearance they need 4.109 m.
  (spacing, is_clear) = each((3.8, false), (4.1, false), (4.12, true))
  zones = car_zones("""
    track Inner at 0 0 heading 0
      curve left radius 100 angle 40
    track Outer at 0 -{spacing} heading 0
      curve left radius {100.0 + spacing} angle 40
    """)
  expect zones.is_empty() == is_clear
}

test "a track that crosses the siding is fouled, though they share no switch" {
  [zone] = car_zones("track Across at 100 -50 heading 90\nstraight 100\n{main_line}")
    else panic("there's one crossing")

  // Passing cars and the clearance take up 97.85 to 102.15 m, and the parked car is 11 m long.
  expect 86.83 <= zone.foul.first <= 86.851 and 102.149 <= zone.foul.last <= 102.17
}

test "traffic stops at a buffer, but runs off an open end" {
  (end, is_clear) = each(("buffer", true), ("", false))
  zones = car_zones("track Spur at 100 -50 heading 90\nstraight 47.8\n{end}\n{main_line}")
  expect zones.is_empty() == is_clear
}

test "a loop fouls the main line at both ends" {
  [west, east] = car_zones(passing_loop) else panic("there are two switches")
  expect west.foul.first == 0 and east.foul.last == 459.698
  expect west.at_last.line == 0 and east.at_first.line == 0
}

test "a balloon loop fouls itself, but a horseshoe doesn't" {
  expect car_zones(balloon).size == 2
  expect car_zones("{main_line}\ncurve left radius 22 angle 180\nstraight 100").is_empty()
}
