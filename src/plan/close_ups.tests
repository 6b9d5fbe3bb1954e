import ../model/clearance { air_between, outline }
import ../model/rails { Spot, lay_roads, spot_at }
import ../model/yards { Shape, any_yard }
import ../samples { balloon, passing_loop, yard_of }
import ../survey { Survey }
import ../trains { Train }
import ./details { details_of, words_of }
import ./sheet
import ./viewer { Mark, of_class, panels }

test "a close-up has its marker on the limit, and the parked vehicle just beyond it" {
  panel = details_of(each(passing_loop, balloon).replace("heading 0", "heading {each(0, 130)}"))[0]
  expect panel.windows.size == 2
  for index, window in panel.windows {
    usable = of_class(window.marks, "usable")[0]
    (limit, inward) = if index == 0 { (usable.first(), 1.0) } else { (usable.last(), -1.0) }
    marker = of_class(panel.marks, "limit")[2 + index]
    expect (limit - window.middle).length() < 0.05 and (marker.base() - limit).length() < 0.05
    expect marker.direction().x * inward > 0.99

    // The siding runs from left to right. One end of the vehicle is on the limit, and the balloon's
    // curve takes its middle up to 0.85 m to the side.
    [parked, passing] = of_class(window.marks, "ghost") else panic("two vehicles are outlined")
    back = parked.points.map(corner => (corner.x - limit.x) * inward / limit_scale).min() else 9.0
    expect -0.3 < back < 0.0
    expect (parked.points.sum(corner => corner.y) / 4.0 - limit.y).abs() / limit_scale < 0.9
    expect (air_between(spots(parked), spots(passing)) / limit_scale).is_near(0.49, 0.012)
  }
}

// The sheet's y runs down, so this turns the corners back to counterclockwise.
fn spots(outline: Mark) -> [Spot; 4] {
  [a, b, c, d] = outline.points.map(corner => Spot { x: corner.x, y: -corner.y })
    else panic("an outline has four corners")
  [a, b, c, d]
}

test "a gap's close-up rings the two ends, and leaves them apart" {
  panel = details_of(passing_loop.replace("adjustable", each("330", "331.066", "340")))[0]
  [_, reached, wanted] = of_class(panel.windows[0].marks, "ink") else panic("there are three lines")
  rings = of_class(panel.marks, "gap").map(ring => ring.first())
  expect rings.size == 2 and (rings[0] - rings[1]).length() > 10.0

  // The rails are drawn to the millimeter, which is up to 2 pixels here.
  expect (rings[0] - reached.last()).length() < 1.5 and (rings[1] - wanted.last()).length() < 1.5
}

test "a viewer doesn't have to paint every train again for each close-up" {
  roads = List.filled_by(10, road => Text("""
    siding R{road} at 0 {road * 6} heading 0 locomotives 0
      straight 1200
    train T on R{road} locomotives 0 cars 100
    """))
  windows = details_of(roads.join("\n")).flat_map(panel => panel.windows)
  expect windows.sum(window => of_class(window.marks, "car").size) < 1000
}

test "a close-up holds every vehicle that's in view, and none that's far out of it" {
  var yard = any_yard(each(Shape.all), each(0..3))
  for track in yard.tracks.filter(track => track.role is :siding(_)) {
    yard.trains[track.name] = [Train { name: "Ore", locomotives: 0, cars: 40, at: 0 }]
  }

  surveyed = Survey(yard)
  roads = lay_roads(yard)
  car = yard.fleet.car
  var cars = List<[Spot; 4]>()
  for siding in surveyed.sidings {
    rails = surveyed.layout.lines[siding.line].length()
    for index in 0..min(40, rails.units.ceil_div(car.length.units)) {
      cars.push(outline(roads[siding.line].rails, car, (F64(index) + 0.5) * F64(car.length)))
    }
  }

  to_corner = window_size.length() / 2.0 / limit_scale
  bands = panels(sheet.draw(surveyed))
  for index, panel in bands.last_items(surveyed.sidings.size) {
    siding = surveyed.sidings[index]
    limits = siding.limits else continue
    for side, limit in [limits.start, limits.end] {
      focus = spot_at(roads[siding.line].rails, F64(limit))
      near = cars.count(corners => corners.any(corner => corner.to(focus) < to_corner))
      not_far = cars.count(corners => corners.any(corner => corner.to(focus) < 1.5 * to_corner))
      drawn = panel.windows[side].marks.count(mark => mark.class is "car" | "outside")
      expect near <= drawn <= not_far
    }
  }
}

test "each limit names the track that sets it" {
  words = words_of(
    details_of("""
      track West at 10 -50 heading 90
        straight 100
      track East at 90 -50 heading 90
        straight 100
      siding Between at 0 0 heading 0 locomotives 0
        straight 100
      """)[0]
  )
  expect words.last_items(2)
    == ["note: Limit at 12.2 m, to clear West", "note: Limit at 87.8 m, to clear East"]
}

test "a limit at the end of the rails isn't blamed on a track that's behind the stretch" {
  panel = details_of("""
    track Main at 0 0 heading 0
      switch S facing right radius 100 angle 5
      straight 400
    siding Spur from S locomotives 0
      straight 64.1
      buffer
    """)[0]
  expect words_of(panel).last() == "note: Limit at 69.8 m, for the end of the rails"
}

test "a limit that keeps a locomotive out names the track that it would foul there" {
  // The curves are far enough apart for a parked car, but not for a parked locomotive.
  panel = details_of("""
    track Across at 1 -150 heading 90
      straight 60
    track Inner at 0 -100 heading 0
      curve left radius 100 angle 60
    siding Outer at 0 -104.15 heading 0 locomotives 0
      curve left radius 104.15 angle 40
    """)[0]
  expect words_of(panel).last_items(2)
    == ["note: Limit at 3.3 m, to clear Across", "note: Limit at 25.2 m, to clear Inner"]
}

test "a limit that no allowed track sets is put down to the toe, unless the margin sets it too" {
  (beyond_toes, start, end, cause) = each(
    ("50", "0", "470.6", "the toe of its switch"),
    ("3.001", "0", "470.6", "the toe of its switch"),
    ("3", "0", "470.6", "the end of the rails"),
    ("1", "2", "468.6", "the end of the rails"),
  )
  tracks = passing_loop.replace("straight 50", "straight {beyond_toes}")
  panel = details_of("{tracks}\nallow Loop to block Main")[0]
  expect words_of(panel).last_items(2)
    == ["note: Limit at {start} m, for {cause}", "note: Limit at {end} m, for {cause}"]
  expect panel.windows.all(window => of_class(window.marks, "ghost").is_empty())
}

test "a limit isn't blamed on an allowed track that fouls at the very same place" {
  (allowed, other) = each(("One", "Two"), ("Two", "One"))
  (x, limit) = each((10, "12.2"), (90, "87.8"))
  panel = details_of("""
    track One at {x} -50 heading 90
      straight 100
    track Two at {x} 50 heading -90
      straight 100
    siding Between at 0 0 heading 0 locomotives 0
      straight 100
    allow Between to block {allowed}
    """)[0]
  expect words_of(panel).has("note: Limit at {limit} m, to clear {other}")
}

test "in a yard with no allow line, a limit at a toe is put down to the end of the rails" {
  // No vehicle fits on Stub between the two buffers, so nothing passes near the siding's toe.
  var yard = yard_of("""
    track Main at 0 0 heading 0
      switch A trailing left radius 22 angle 45
      buffer
    track Stub from A
      switch B facing left radius 22 angle 0.5
      buffer
    siding Spur from B locomotives 0
      straight 100
    """)
  yard.fleet.car = yard.fleet.locomotive
  expect sheet.draw(Survey(yard)).contains(">Limit at 0 m, for the end of the rails<")
}

test "each end of a siding has its own reason" {
  panel = details_of("{samples.with_spur}\nallow Spur to block Long")[1]
  expect words_of(panel).last_items(2) == [
    "note: Limit at 0 m, for the toe of its switch",
    "note: Limit at 114.4 m, for the end of the rails",
  ]
}
