import ./samples { balloon, passing_loop, yard_of }

// Returns where a car would foul on a line, or else on the track that's listed last.
fn car_zones(tracks: Str, line: Size? = none, may_block: [Size] = []) -> List<Zone> {
  yard = yard_of(tracks)
  laid = layout.lay_out(yard.tracks)
  Traffic(laid, yard.fleet).fouling_zones(
    laid,
    line else (yard.tracks.size - 1),
    yard.fleet.car,
    yard.clearance,
    may_block,
  )
}

const main_line = "track Main at 0 0 heading 0\nstraight 300"

test "parallel straights are clear at exactly a car's width plus the clearance" {
  expect car_zones("{main_line}\ntrack Next at 0 3.8 heading 0\nstraight 300").is_empty()
  zones = car_zones("{main_line}\ntrack Next at 0 3.799 heading 0\nstraight 300")
  expect zones.map(zone => zone.foul) == [Foul { first: 0, last: 289, vehicle_length: 11 }]
}

test "a spacing that's clear on a straight fouls on a curve" {
  // A locomotive's corner reaches out to a radius of 101.900 m, and a car's middle cuts in 1.709 m,
  // so with the clearance they need 4.109 m.
  (spacing, is_clear) = each((3.8, false), (4.1, false), (4.12, true))
  zones = car_zones("""
    track Inner at 0 0 heading 0
      curve left radius 100 angle 40
    track Outer at 0 -{spacing} heading 0
      curve left radius {100.0 + spacing} angle 40
    """)
  expect zones.is_empty() == is_clear
}

test "on curves of a real railway's radii, clearance is judged to within two millimeters" {
  radius = each(200.0, 400.0, 1000.0, 3000.0)
  spare = each(-0.001, 0.002)

  // A passing corner swings out from the inner track, and a car's middle cuts in to meet it.
  locomotive_corner = ((radius * radius - 7.0 * 7.0).sqrt() + 1.55).hypot(11.0)
  car_corner = ((radius * radius - 3.5 * 3.5).sqrt() + 1.65).hypot(5.5)
  outer = (max(locomotive_corner, car_corner) + 0.5 + spare + 1.65).hypot(3.5).to_fixed(3)
  zones = car_zones("""
    track Inner at 0 -{radius} heading 0
      curve left radius {radius} angle 180
    track Outer at 0 -{outer} heading 0
      curve left radius {outer} angle {(30.0 / radius).to_degrees()}
    """)
  expect zones.is_empty() == (spare > 0.0)
}

test "a track that crosses the siding is fouled, though they share no switch" {
  [zone] = car_zones("track Across at 100 -50 heading 90\nstraight 100\n{main_line}")
    else panic("there's one crossing")

  // Passing cars and the clearance take up 97.85 to 102.15 m, and the parked car is 11 m long.
  expect 86.83 <= zone.foul.first <= 86.851 and 102.149 <= zone.foul.last <= 102.17
}

test "traffic stops at a buffer, but runs off an open end" {
  (end, is_clear) = each(("buffer", true), ("", false))
  zones = car_zones("track Spur at 100 -50 heading 90\nstraight 47.8\n{end}\n{main_line}")
  expect zones.is_empty() == is_clear
}

test "traffic runs on for just 100 m beyond a running track's open ends, and beyond no others" {
  // Each of these ends at 100, 0 and points north. The last is a branch that isn't reached.
  lead = "track Lead at 500 -500 heading -90\nswitch S trailing left radius 100 angle 10"
  stray = "track Stray at 500 -500 heading -90\nstraight 10\njoin S"
  (tracks, run_on): (Text, Meters) = each(
    ("track Open at 100 -50 heading 90\nstraight 50", 100),
    ("track Curved at 50 -50 heading 0\ncurve left radius 50 angle 90", 100),
    ("track Back at 100 0 heading -90\ncurve left radius 50 angle 90\nbuffer", 100),
    ("siding Open at 100 -50 heading 90 locomotives 0\nstraight 50", 0),
    ("siding Back at 100 0 heading -90 locomotives 0\nstraight 50", 0),
    ("{lead}\ntrack Gap at 100 -50 heading 90\nstraight 50\njoin S", 0),
    (
      "track Lead at 86.603 -50 heading 60\nswitch S facing left radius 100 angle 30\nbuffer\n{stray}",
      0,
    ),
  )

  // A locomotive reaches 18 m from its rear bogie. The clearance and half a car take 2.15 m more.
  short_by: Meters = each(0, 0.001)
  across = "siding Across at 0 {run_on + 20.15 - short_by} heading 0 locomotives 0\nstraight 200"
  line = layout.lay_out(yard_of(tracks).tracks).lines.size
  expect car_zones("{tracks}\n{across}", line).is_empty() == (short_by == 0)
}

test "a loop fouls the main line at both ends" {
  [west, east] = car_zones(passing_loop) else panic("there are two switches")
  expect west.foul.first == 0 and east.foul.last == 459.698
  expect (west.causes + east.causes).all(cause => cause.line == 0)
}

test "a balloon loop fouls itself, but a horseshoe doesn't" {
  expect car_zones(balloon).size == 2
  expect car_zones("{main_line}\ncurve left radius 22 angle 180\nstraight 100").is_empty()
}

// The switch is in the middle of line 0, and these pieces are just behind its toe.
fn switch_after(direction: Str, behind_toe: [Text]) -> Text {
  switch = "switch S {direction} right radius 100 angle 10"
  var pieces: List<Text> = ["straight 100"]
  pieces.extend(behind_toe)
  pieces.extend([switch, "straight 100"])
  if direction == "trailing" { pieces.reverse() }
  "track Long at 0 0 heading 0\n{pieces.join("\n")}\ntrack Spur from S\nstraight 50"
}

test "a vehicle with one bogie on a toe reaches further back around a curve than on a straight" {
  // The toe is at 146.077 m. The locomotive's middle is 22 asin(7 / 22) = 7.124 m behind it, and
  // not 7 m. Its inner corner clears a car's end if their middles are 45.34° apart, or 17.409 m.
  zones = car_zones(switch_after("facing", ["curve left radius 22 angle 120"]), 0)
  expect 116.02 <= zones[0].foul.first <= 116.046
}

test "a vehicle that's leaving by a switch has its far bogie on the next track, however it winds" {
  direction = each("facing", "trailing")
  winding = List.filled_by(60, index => {
    Text(if index % 2 == 0 { "straight 0.1" } else { "curve left radius 22 angle 1" })
  })

  yard = yard_of(switch_after(direction, winding))
  laid = layout.lay_out(yard.tracks)
  traffic = Traffic(laid, yard.fleet)
  long = laid.lines[0].chain
  toe = laid.switches["S"].branch.start.point
  on_spur = traffic.passages.filter(passage => traffic.routes[passage.route].line == 1)
  expect on_spur.size == 2
  for passage in on_spur {
    route = traffic.routes[passage.route]
    body = overhang.body_at(route.chain, passage.vehicle, route.offset + passage.from)
    to_bogie = body.axis * (F64(passage.vehicle.bogie_spacing) / 2.0)
    expect (body.center + to_bogie - toe).length() < 1e-4

    // The toe is 100 m and the switch's straight route from one end of the line.
    through = 100.0 + 200.0 * F64(5).to_radians().tan()
    behind = through - 2.0 * passage.from
    far_bogie = long.pose_at(if direction == "facing" { long.length() - behind } else { behind })
    expect (body.center - to_bogie - far_bogie.point).length() < 1e-4
  }
}

test "a vehicle that's leaving by a switch stops at a buffer on the next track" {
  // A locomotive with one bogie on the toe would reach 18 m, which is 2 m past the buffer. The
  // parked car's side is 1.35 m past it.
  (end, is_clear) = each(("buffer", true), ("", false))
  headshunt = "track Main at 0 0 heading 0\nswitch S trailing left radius 100 angle 10\nstraight 16"
  branch = each(
    "track Spur from S\nstraight 50",
    "track Lead at -9.715 3.256 heading -10\nstraight 10\njoin S",
  )
  across = "track Across at 36.498 -50 heading 90\nstraight 100"
  expect car_zones("{headshunt}\n{end}\n{branch}\n{across}").is_empty() == is_clear
}

test "a track that crosses itself is fouled both times that it passes the crossing" {
  radius = each(22, 50, 80)
  [first, second] = car_zones("""
    track Knot at 0 0 heading 0
      straight {radius + 50}
      curve left radius {radius} angle 270
      straight {radius + 50}
    """)
    else panic("the crossing is passed twice")

  // As at any square crossing, the car fouls from 13.15 m before the middle to 2.15 m after it.
  for (zone, crossing) in [(first, 50.0), (second, 50.0 + F64(radius) * (2.0 + 1.5 * pi))] {
    expect F64(zone.foul.first).is_near(crossing - 13.16, 0.012)
    expect F64(zone.foul.last).is_near(crossing + 2.16, 0.012)
  }
}

test "a track that comes back to itself by the shortest way is fouled at both ends" {
  // The ends are 4 m apart, and traffic runs off each of them.
  ring = "siding Ring at 0 0 heading 0 locomotives 0\ncurve left radius 22 angle 350"
  [start, end] = car_zones(ring) else panic("only the ends are close")
  expect start.foul.first == 0 and end.foul.last == 123.39
}

// The search halves the line, so what it tries depends on where the crossings are.
test "a car with any room to spare between two fouls is clear, wherever they are" {
  west = Meters(20) + Meters(0.37) * each(0..100)
  spare: Meters = each(0.05, 0.3, 0.7, 1.05)
  [before, after] = car_zones("""
    track West at {west} -50 heading 90
      straight 100
    track East at {west + 15.3 + spare} -50 heading 90
      straight 100
    {main_line}
    """)
    else panic("the car fits between the crossings")
  expect before.foul.last <= west + 2.17 and after.foul.first >= west + 2.13 + spare
}

test "a track that's only just long enough for a car is searched too" {
  zones = car_zones("{main_line}\ntrack Short at 50 3 heading 0\nstraight 11")
  expect zones.map(zone => zone.foul) == [Foul { first: 0, last: 0, vehicle_length: 11 }]
}

test "an allowed track's foul is found in full, even where it's inside another's" {
  tracks = """
    track West at 100 -50 heading 90
      straight 100
    track East at 105 -50 heading 90
      straight 100
    {main_line}
    """
  [joint] = car_zones(tracks) else panic("the two fouls overlap")
  (may_block, scopes): (List<Size>, List<Scope>) = each(
    ([0], [:blockable_line(0), :protected_lines]),
    ([1], [:protected_lines, :blockable_line(1)]),
    ([0, 1], [:blockable_line(0), :blockable_line(1)]),
  )
  [west, east] = car_zones(tracks, may_block: may_block) else panic("each has its own zone")
  expect [west.scope, east.scope] == scopes and joint.scope is :protected_lines
  expect west.foul.first == joint.foul.first and 102.149 <= west.foul.last <= 102.17
  expect 91.83 <= east.foul.first <= 91.851 and east.foul.last == joint.foul.last
  expect west.causes.all(cause => cause.line == 0) and east.causes.all(cause => cause.line == 1)
}
