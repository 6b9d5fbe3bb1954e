import ../samples { passing_loop }
import ./details { details_of, words_of }
import ./viewer { Mark, Panel, of_class }

// Returns where a mark begins and ends, in meters along a strip whose rails are this long.
fn extent(strip: Panel, mark: Mark, rails_length: F64) -> (F64, F64) {
  rails = of_class(strip.marks, "no-standing")[0]
  scale = (rails.last().x - rails.first().x) / rails_length
  [from, to] = [mark.first(), mark.last()].map(at => ((at.x - rails.first().x) / scale).round_to(1))
    else panic("there are two")
  (from, to)
}

test "a strip shows the limits and the train in proportion to the rails" {
  (consist, locomotives, cars) = each(
    ("cars 31", (46.4, 90.4), (90.4, 431.4)),
    ("cars 40", (-52.6, -8.6), (-8.6, 431.4)),
    ("cars 10 at 400", (400.0, 444.0), (444.0, 554.0)),
  )
  strip = details_of("{passing_loop}\ntrain Ore on Loop locomotives 2 {consist}")[0]
  for (class, expected) in [("usable", (39.3, 431.4)), ("locomotive", locomotives), ("car", cars)] {
    [mark] = of_class(strip.marks, class) else panic("there's one {class}")
    expect extent(strip, mark, 470.698) == expected
    expect mark.points.all(at => margin <= at.x <= margin + strip_width)
  }

  usable = of_class(strip.marks, "usable")[0]
  markers = of_class(strip.marks, "limit")
  expect (markers[0].base() - usable.first()).length() < 0.02 and markers[0].direction().x > 0.99
  expect (markers[1].base() - usable.last()).length() < 0.02 and markers[1].direction().x < -0.99
  expect of_class(strip.marks, "ink").map(tick => tick.first().x)
    == [usable.first().x, usable.last().x]
}

test "a strip shows a shorter clear stretch as not counted" {
  strip = details_of("""
    track Across at 100 -50 heading 90
      straight 100
    siding Long at 0 0 heading 0 locomotives 0
      straight 300
    """)[0]
  expect of_class(strip.marks, "uncounted").map(mark => extent(strip, mark, 300.0)) == [(3.0, 97.8)]
  expect of_class(strip.marks, "usable").map(mark => extent(strip, mark, 300.0)) == [(102.2, 297.0)]
}

test "a strip colors the track that blocks, and names what's blocked at each place" {
  strip = details_of("""
    siding Long at 0 0 heading 0 locomotives 0
      straight 300
    track West at 100 -50 heading 90
      straight 100
    track Middle at 200 -50 heading 90
      straight 100
    track East at 210 -50 heading 90
      straight 100
    allow Long to block East
    allow Long to block Middle
    allow Long to block West
    train Ore on Long locomotives 0 cars 17
    """)[0]

  // Each part is on the strip, and again beside its words.
  colored = of_class(strip.marks, "blocking")
  expect colored.map(mark => extent(strip, mark, 300.0))
    == [(97.8, 102.2), (97.8, 102.2), (197.8, 212.2), (197.8, 212.2)]
  expect colored[0].first().y == of_class(strip.marks, "usable")[0].first().y
  expect of_class(strip.marks, "uncounted").is_empty()
  expect words_of(strip)[2..6] == [
    "good: Train Ore (17 cars) fits, with 107 m to spare; blocks West",
    ": 97.8 to 102.2 m blocks West",
    ": 197.8 to 212.2 m blocks Middle, East",
    "centered: Stopping limits 3 to 297 m",
  ]
}

test "outside the limits, track that blocks an allowed track isn't drawn as clear" {
  strip = details_of("""
    siding Long at 0 0 heading 0 locomotives 0
      straight 300
    track West at 50 -50 heading 90
      straight 100
    track East at 100 -50 heading 90
      straight 100
    allow Long to block West
    """)[0]

  // A stretch is painted twice if a car's foul and a locomotive's both end at its start.
  var clear = of_class(strip.marks, "uncounted").map(mark => extent(strip, mark, 300.0))
  clear.dedup()
  expect clear == [(3.0, 47.8), (52.2, 97.8)]
  expect of_class(strip.marks, "blocking").is_empty()
}

test "long lists of blocked tracks are wrapped, and stay in their band" {
  names = List.filled_by(30, index => Text("Crossing-{index}"))
  crossings = List.filled_by(30, index => Text("""
    track {names[index]} at {100 + index * 6} -50 heading 90
      straight 100
    allow Long to block {names[index]}
    """))
  [strip, next] = details_of("""
    siding Long at 0 0 heading 0 locomotives 0
      straight 300
    {crossings.join("\n")}
    siding Next at 0 200 heading 0 locomotives 0
      straight 300
    train Ore on Long locomotives 0 cars 26
    """)
    else panic("there are two sidings")
  for class in ["good", ""] {
    rows = of_class(strip.marks, class).filter(mark => not mark.words.is_blank())
    expect rows.map(row => row.words).join(" ").ends_with("blocks {names.join(", ")}")
    expect rows.all(row => row.words.size <= 110 and row.first().y + 5.0 < next.marks[0].first().y)
    expect every index in 1..rows.size { rows[index].first().y >= rows[index - 1].first().y + 15.0 }
  }
}

test "a shared siding's strip has every train, and then each again beside its own verdict" {
  [strip, next] = details_of("""
    siding Road at 0 0 heading 0 locomotives 0
      straight 300
    track West at 100 -50 heading 90
      straight 100
    siding Next at 0 200 heading 0 locomotives 0
      straight 300
    allow Road to block West
    train Ore on Road locomotives 1 cars 5 at 50
    train Late on Road locomotives 1 cars 3 at 280
    train Cut on Road locomotives 0 cars 2 at 160
    train Cut on Road locomotives 0 cars 2 at 150
    """)
    else panic("there are two sidings")
  verdicts = strip.marks.filter(mark => mark.class is "good" | "bad")
  expect words_of(Panel { marks: verdicts }) == [
    "good: 50 to 127 m: Train Ore (5 cars + 1 locomotive) fits, with 217 m to spare; blocks West",
    "bad: 280 to 335 m: Train Late (3 cars + 1 locomotive) DOES NOT FIT: 38 m past a limit",
    "bad: 160 to 182 m: Train Cut (2 cars) DOES NOT FIT: too close to Cut",
    "bad: 150 to 172 m: Train Cut (2 cars) DOES NOT FIT: too close to Cut",
  ]

  cars = of_class(strip.marks, "car")
  expect cars.size == 8 and cars.all(mark => mark.last().x <= margin + strip_width + 0.01)
  for index, expected in [(72.0, 127.0), (302.0, 335.0), (160.0, 182.0), (150.0, 172.0)] {
    (on_strip, again) = (cars[2 * index], cars[2 * index + 1])
    expect extent(strip, on_strip, 300.0) == expected and extent(strip, again, 300.0) == expected
    expect on_strip.first().y == cars[0].first().y
    words = verdicts[index].first()
    expect 0.0 < words.x - again.last().x < 10.0 and again.first().y < words.y < again.last().y
  }

  // The rows are clear of the close-ups' captions, each other, the part that blocks and the next
  // band.
  captions = of_class(strip.marks, "note").last_items(1)
  rows = captions + verdicts + of_class(strip.marks, "") + [next.marks[1]]
  expect every index in 1..rows.size { rows[index].first().y >= rows[index - 1].first().y + 15.0 }
}

test "a train that has its siding to itself is drawn once, with its verdict at the margin" {
  strip = details_of("{passing_loop}\ntrain Ore on Loop locomotives 2 cars 10 at 100")[0]
  expect of_class(strip.marks, "car").size == 1
  offset = of_class(strip.marks, "good")[0].first() - of_class(strip.marks, "divider")[0].first()
  expect (offset - vec2(0.0, 159.0)).length() < 0.01
}
