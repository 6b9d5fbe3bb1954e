import ../model/clearance { air_between, outline }
import ../model/rails { Spot, lay_roads, spot_at }
import ../model/yards { Shape, any_yard }
import ../samples { balloon, passing_loop, yard_of }
import ../trains { Train }
import ./sheet
import ./viewer { Mark, Panel, of_class, panels }

// Returns the sheet's bands that follow the legend.
fn details_of(tracks: Str) -> List<Panel> { copy panels(sheet.draw(Survey(yard_of(tracks))))[3..] }

// Returns where a mark begins and ends, in meters along a strip whose rails are this long.
fn extent(strip: Panel, mark: Mark, rails_length: F64) -> (F64, F64) {
  rails = of_class(strip.marks, "no-standing")[0]
  scale = (rails.last().x - rails.first().x) / rails_length
  [from, to] = [mark.first(), mark.last()].map(at => ((at.x - rails.first().x) / scale).round_to(1))
    else panic("there are two")
  (from, to)
}

test "a strip shows the limits and the train in proportion to the rails" {
  (consist, locomotives, cars) = each(
    ("cars 31", (46.4, 90.4), (90.4, 431.4)),
    ("cars 40", (-52.6, -8.6), (-8.6, 431.4)),
    ("cars 10 at 400", (400.0, 444.0), (444.0, 554.0)),
  )
  strip = details_of("{passing_loop}\ntrain Ore on Loop locomotives 2 {consist}")[0]
  for (class, expected) in [("usable", (39.3, 431.4)), ("locomotive", locomotives), ("car", cars)] {
    [mark] = of_class(strip.marks, class) else panic("there's one {class}")
    expect extent(strip, mark, 470.698) == expected
    expect mark.points.all(at => margin <= at.x <= margin + strip_width)
  }

  usable = of_class(strip.marks, "usable")[0]
  markers = of_class(strip.marks, "limit")
  expect (markers[0].base() - usable.first()).length() < 0.02 and markers[0].direction().x > 0.99
  expect (markers[1].base() - usable.last()).length() < 0.02 and markers[1].direction().x < -0.99
  expect of_class(strip.marks, "ink").map(tick => tick.first().x)
    == [usable.first().x, usable.last().x]
}

test "a strip shows a shorter clear stretch as not counted" {
  strip = details_of("""
    track Across at 100 -50 heading 90
      straight 100
    siding Long at 0 0 heading 0 locomotives 0
      straight 300
    """)[0]
  expect of_class(strip.marks, "uncounted").map(mark => extent(strip, mark, 300.0)) == [(3.0, 97.8)]
  expect of_class(strip.marks, "usable").map(mark => extent(strip, mark, 300.0)) == [(102.2, 297.0)]
}

test "a close-up has its marker on the limit, and the parked vehicle just beyond it" {
  panel = details_of(each(passing_loop, balloon).replace("heading 0", "heading {each(0, 130)}"))[0]
  expect panel.windows.size == 2
  for index, window in panel.windows {
    usable = of_class(window.marks, "usable")[0]
    (limit, inward) = if index == 0 { (usable.first(), 1.0) } else { (usable.last(), -1.0) }
    marker = of_class(panel.marks, "limit")[2 + index]
    expect (limit - window.middle).length() < 0.05 and (marker.base() - limit).length() < 0.05
    expect marker.direction().x * inward > 0.99

    // The siding runs from left to right. One end of the vehicle is on the limit, and the balloon's
    // curve takes its middle up to 0.85 m to the side.
    [parked, passing] = of_class(window.marks, "ghost") else panic("two vehicles are outlined")
    back = parked.points.map(corner => (corner.x - limit.x) * inward / limit_scale).min() else 9.0
    expect -0.3 < back < 0.0
    expect (parked.points.sum(corner => corner.y) / 4.0 - limit.y).abs() / limit_scale < 0.9
    expect (air_between(spots(parked), spots(passing)) / limit_scale).is_near(0.49, 0.012)
  }
}

// The sheet's y runs down, so this turns the corners back to counterclockwise.
fn spots(outline: Mark) -> [Spot; 4] {
  [a, b, c, d] = outline.points.map(corner => Spot { x: corner.x, y: -corner.y })
    else panic("an outline has four corners")
  [a, b, c, d]
}

test "a gap's close-up rings the two ends, and leaves them apart" {
  panel = details_of(passing_loop.replace("adjustable", each("330", "331.066", "340")))[0]
  [_, reached, wanted] = of_class(panel.windows[0].marks, "ink") else panic("there are three lines")
  rings = of_class(panel.marks, "gap").map(ring => ring.first())
  expect rings.size == 2 and (rings[0] - rings[1]).length() > 10.0

  // The rails are drawn to the millimeter, which is up to 2 pixels here.
  expect (rings[0] - reached.last()).length() < 1.5 and (rings[1] - wanted.last()).length() < 1.5
}

fn words_of(panel: Panel) -> List<Text> {
  panel.marks.filter(mark => not mark.words.is_blank()).map(mark => "{mark.class}: {mark.words}")
}

test "each gap and each siding has a band, which says what was found" {
  bands = details_of(samples.faulty).map(panel => words_of(panel))
  expect bands.map(words => words[0]) == [
    "heading bad: GAP 2 m",
    "heading bad: GAP 1 m",
    "heading: Empty: 10 cars",
    "heading: Sound: 8 cars + 1 locomotive",
    "heading: Short: 0 cars (no room for 2 locomotives)",
    "heading: Tiny: 0 cars (nowhere to stand clear)",
  ]
  expect bands[1][1] == "note: Under misses switch B: it ends 1 m short."
  expect bands[3][1] == "note: 110 m usable, of 116 m of rails"
  expect bands[3][2] == "good: Train Good (8 cars + 1 locomotive) fits, with 0 m to spare"
  expect bands[5][2] == "bad: Train Lost (1 car) DOES NOT FIT: nowhere to stand clear"
}

test "each limit names the track that sets it" {
  words = words_of(
    details_of("""
      track West at 10 -50 heading 90
        straight 100
      track East at 90 -50 heading 90
        straight 100
      siding Between at 0 0 heading 0 locomotives 0
        straight 100
      """)[0]
  )
  expect words.last_items(2)
    == ["note: Limit at 12.2 m, to clear West", "note: Limit at 87.8 m, to clear East"]
}

test "no band is drawn over another" {
  var bottom = 0.0
  for panel in panels(sheet.draw(Survey(yard_of(samples.faulty)))) {
    heights = panel.marks.flat_map(mark => mark.points.map(at => at.y))
    expect heights.all(y => y >= bottom - 0.01)
    bottom = heights.max() else panic("no band is empty")
  }
}

test "a limit at the end of the rails isn't blamed on a track that's behind the stretch" {
  panel = details_of("""
    track Main at 0 0 heading 0
      switch S facing right radius 100 angle 5
      straight 400
    siding Spur from S locomotives 0
      straight 64.1
      buffer
    """)[0]
  expect words_of(panel).last() == "note: Limit at 69.8 m, for the end of the rails"
}

test "a limit that keeps a locomotive out names the track that it would foul there" {
  // The curves are far enough apart for a parked car, but not for a parked locomotive.
  panel = details_of("""
    track Across at 1 -150 heading 90
      straight 60
    track Inner at 0 -100 heading 0
      curve left radius 100 angle 60
    siding Outer at 0 -104.15 heading 0 locomotives 0
      curve left radius 104.15 angle 40
    """)[0]
  expect words_of(panel).last_items(2)
    == ["note: Limit at 3.3 m, to clear Across", "note: Limit at 25.2 m, to clear Inner"]
}

test "a viewer doesn't have to paint every train again for each close-up" {
  roads = List.filled_by(10, road => Text("""
    siding R{road} at 0 {road * 6} heading 0 locomotives 0
      straight 1200
    train T on R{road} locomotives 0 cars 100
    """))
  windows = details_of(roads.join("\n")).flat_map(panel => panel.windows)
  expect windows.sum(window => of_class(window.marks, "car").size) < 1000
}

test "a close-up holds every vehicle that's in view, and none that's far out of it" {
  var yard = any_yard(each(Shape.all), each(0..3))
  for track in yard.tracks.filter(track => track.role is :siding(_)) {
    yard.trains[track.name] = [Train { name: "Ore", locomotives: 0, cars: 40, at: 0 }]
  }

  surveyed = Survey(yard)
  roads = lay_roads(yard)
  car = yard.fleet.car
  var cars = List<[Spot; 4]>()
  for siding in surveyed.sidings {
    rails = surveyed.layout.lines[siding.line].length()
    for index in 0..min(40, rails.units.ceil_div(car.length.units)) {
      cars.push(outline(roads[siding.line].rails, car, (F64(index) + 0.5) * F64(car.length)))
    }
  }

  to_corner = window_size.length() / 2.0 / limit_scale
  bands = panels(sheet.draw(surveyed))
  for index, panel in bands.last_items(surveyed.sidings.size) {
    siding = surveyed.sidings[index]
    limits = siding.limits else continue
    for side, limit in [limits.start, limits.end] {
      focus = spot_at(roads[siding.line].rails, F64(limit))
      near = cars.count(corners => corners.any(corner => corner.to(focus) < to_corner))
      not_far = cars.count(corners => corners.any(corner => corner.to(focus) < 1.5 * to_corner))
      drawn = panel.windows[side].marks.count(mark => mark.class is "car" | "outside")
      expect near <= drawn <= not_far
    }
  }
}

test "a strip colors the track that blocks, and names what's blocked at each place" {
  strip = details_of("""
    siding Long at 0 0 heading 0 locomotives 0
      straight 300
    track West at 100 -50 heading 90
      straight 100
    track Middle at 200 -50 heading 90
      straight 100
    track East at 210 -50 heading 90
      straight 100
    allow Long to block East
    allow Long to block Middle
    allow Long to block West
    train Ore on Long locomotives 0 cars 17
    """)[0]

  // Each part is on the strip, and again beside its words.
  colored = of_class(strip.marks, "blocking")
  expect colored.map(mark => extent(strip, mark, 300.0))
    == [(97.8, 102.2), (97.8, 102.2), (197.8, 212.2), (197.8, 212.2)]
  expect colored[0].first().y == of_class(strip.marks, "usable")[0].first().y
  expect of_class(strip.marks, "uncounted").is_empty()
  expect words_of(strip)[2..6] == [
    "good: Train Ore (17 cars) fits, with 107 m to spare; blocks West",
    ": 97.8 to 102.2 m blocks West",
    ": 197.8 to 212.2 m blocks Middle, East",
    "centered: Stopping limits 3 to 297 m",
  ]
}

test "outside the limits, track that blocks an allowed track isn't drawn as clear" {
  strip = details_of("""
    siding Long at 0 0 heading 0 locomotives 0
      straight 300
    track West at 50 -50 heading 90
      straight 100
    track East at 100 -50 heading 90
      straight 100
    allow Long to block West
    """)[0]

  // A stretch is painted twice if a car's foul and a locomotive's both end at its start.
  var clear = of_class(strip.marks, "uncounted").map(mark => extent(strip, mark, 300.0))
  clear.dedup()
  expect clear == [(3.0, 47.8), (52.2, 97.8)]
  expect of_class(strip.marks, "blocking").is_empty()
}

test "long lists of blocked tracks are wrapped, and stay in their band" {
  names = List.filled_by(30, index => Text("Crossing-{index}"))
  crossings = List.filled_by(30, index => Text("""
    track {names[index]} at {100 + index * 6} -50 heading 90
      straight 100
    allow Long to block {names[index]}
    """))
  [strip, next] = details_of("""
    siding Long at 0 0 heading 0 locomotives 0
      straight 300
    {crossings.join("\n")}
    siding Next at 0 200 heading 0 locomotives 0
      straight 300
    train Ore on Long locomotives 0 cars 26
    """)
    else panic("there are two sidings")
  for class in ["good", ""] {
    rows = of_class(strip.marks, class).filter(mark => not mark.words.is_blank())
    expect rows.map(row => row.words).join(" ").ends_with("blocks {names.join(", ")}")
    expect rows.all(row => row.words.size <= 110 and row.first().y + 5.0 < next.marks[0].first().y)
    expect every index in 1..rows.size { rows[index].first().y >= rows[index - 1].first().y + 15.0 }
  }
}

test "a limit that no allowed track sets is put down to the toe, unless the margin sets it too" {
  (beyond_toes, start, end, cause) = each(
    ("50", "0", "470.6", "the toe of its switch"),
    ("3.001", "0", "470.6", "the toe of its switch"),
    ("3", "0", "470.6", "the end of the rails"),
    ("1", "2", "468.6", "the end of the rails"),
  )
  tracks = passing_loop.replace("straight 50", "straight {beyond_toes}")
  panel = details_of("{tracks}\nallow Loop to block Main")[0]
  expect words_of(panel).last_items(2)
    == ["note: Limit at {start} m, for {cause}", "note: Limit at {end} m, for {cause}"]
  expect panel.windows.all(window => of_class(window.marks, "ghost").is_empty())
}

test "each end of a siding has its own reason" {
  panel = details_of("{samples.with_spur}\nallow Spur to block Long")[1]
  expect words_of(panel).last_items(2) == [
    "note: Limit at 0 m, for the toe of its switch",
    "note: Limit at 114.4 m, for the end of the rails",
  ]
}

test "a limit isn't blamed on an allowed track that fouls at the very same place" {
  (allowed, other) = each(("One", "Two"), ("Two", "One"))
  (x, limit) = each((10, "12.2"), (90, "87.8"))
  panel = details_of("""
    track One at {x} -50 heading 90
      straight 100
    track Two at {x} 50 heading -90
      straight 100
    siding Between at 0 0 heading 0 locomotives 0
      straight 100
    allow Between to block {allowed}
    """)[0]
  expect words_of(panel).has("note: Limit at {limit} m, to clear {other}")
}

test "a yard with no allow line keeps its wording, even where a limit is at a toe" {
  // No vehicle fits on Stub between the two buffers, so nothing passes near the siding's toe.
  var yard = yard_of("""
    track Main at 0 0 heading 0
      switch A trailing left radius 22 angle 45
      buffer
    track Stub from A
      switch B facing left radius 22 angle 0.5
      buffer
    siding Spur from B locomotives 0
      straight 100
    """)
  yard.fleet.car = yard.fleet.locomotive
  expect sheet.draw(Survey(yard)).contains(">Limit at 0 m, for the end of the rails<")
}

test "a shared siding's strip has every train, and then each again beside its own verdict" {
  [strip, next] = details_of("""
    siding Road at 0 0 heading 0 locomotives 0
      straight 300
    track West at 100 -50 heading 90
      straight 100
    siding Next at 0 200 heading 0 locomotives 0
      straight 300
    allow Road to block West
    train Ore on Road locomotives 1 cars 5 at 50
    train Late on Road locomotives 1 cars 3 at 280
    train Cut on Road locomotives 0 cars 2 at 160
    train Cut on Road locomotives 0 cars 2 at 150
    """)
    else panic("there are two sidings")
  verdicts = strip.marks.filter(mark => mark.class is "good" | "bad")
  expect words_of(Panel { marks: verdicts }) == [
    "good: 50 to 127 m: Train Ore (5 cars + 1 locomotive) fits, with 217 m to spare; blocks West",
    "bad: 280 to 335 m: Train Late (3 cars + 1 locomotive) DOES NOT FIT: 38 m past a limit",
    "bad: 160 to 182 m: Train Cut (2 cars) DOES NOT FIT: too close to Cut",
    "bad: 150 to 172 m: Train Cut (2 cars) DOES NOT FIT: too close to Cut",
  ]

  cars = of_class(strip.marks, "car")
  expect cars.size == 8 and cars.all(mark => mark.last().x <= margin + strip_width + 0.01)
  for index, expected in [(72.0, 127.0), (302.0, 335.0), (160.0, 182.0), (150.0, 172.0)] {
    (on_strip, again) = (cars[2 * index], cars[2 * index + 1])
    expect extent(strip, on_strip, 300.0) == expected and extent(strip, again, 300.0) == expected
    expect on_strip.first().y == cars[0].first().y
    words = verdicts[index].first()
    expect 0.0 < words.x - again.last().x < 10.0 and again.first().y < words.y < again.last().y
  }

  // The rows are clear of the close-ups' captions, each other, the part that blocks and the next
  // band.
  captions = of_class(strip.marks, "note").last_items(1)
  rows = captions + verdicts + of_class(strip.marks, "") + [next.marks[1]]
  expect every index in 1..rows.size { rows[index].first().y >= rows[index - 1].first().y + 15.0 }
}

test "a train that has its siding to itself is drawn once, with its verdict at the margin" {
  strip = details_of("{passing_loop}\ntrain Ore on Loop locomotives 2 cars 10 at 100")[0]
  expect of_class(strip.marks, "car").size == 1
  offset = of_class(strip.marks, "good")[0].first() - of_class(strip.marks, "divider")[0].first()
  expect (offset - vec2(0.0, 159.0)).length() < 0.01
}
