import ./clear_track { ClearTrack }
import ./room { Reason }
import ./samples { passing_loop, with_spur, yard_of }
import ./units { Meters, Span }

fn only_siding(tracks: Str) -> Siding { Survey(yard_of(tracks)).sidings[0] }

fn line_to_clear(reason: Reason?) -> Size? {
  some(:foul(conflict)) = reason else return none
  conflict.line
}

fn spur(length: Int) -> Text {
  """
    track Main at 0 0 heading 0
      switch S facing right radius 100 angle 5
      straight 400
    siding Spur from S locomotives 2
      straight {length}
      buffer
    """
}

test "a straight spur's limits are as worked out by hand" {
  // A car's corner has to be 1.65 + 0.5 m from the main line, so its center line needs 3.794 m. The
  // switch gives 0.381 m in 8.727 m, and the rest takes 3.413 / sin 5° = 39.162 m.
  siding = only_siding(spur(300))
  expect siding.limits == Span { start: 47.9, end: 305.7 }
  expect siding.capacity == 19
  expect line_to_clear(siding.reasons?.start) == 0 and siding.reasons?.end == :end_of_rails
}

test "a short spur has no room for its locomotives, and a shorter one has no limits" {
  short = only_siding(spur(60))
  expect short.limits == Span { start: 47.9, end: 65.7 } and short.capacity is none
  shorter = only_siding(spur(each(1, 50)))
  expect shorter.limits is none and shorter.capacity is none
}

test "a siding that's connected to nothing keeps the margin at both ends" {
  siding = only_siding("siding Alone at 0 0 heading 0 locomotives 0\nstraight 116")
  expect siding.limits == Span { start: 3, end: 113 } and siding.capacity == 10
}

test "a siding that fails to close is measured as it lies" {
  siding = only_siding(passing_loop.replace("adjustable\n  curve right radius 200 angle 10", "100"))
  expect siding.limits?.end == 166.8
}

test "no train stands across a switch in the middle of its siding" {
  siding = only_siding("""
    siding Long at 0 0 heading 0 locomotives 0
      straight 300
      switch S facing right radius 100 angle 10
      straight 200
    track Spur from S
      straight 100
    """)

  // A locomotive with one bogie on the toe reaches back 18 m, and needs the clearance beyond that.
  expect siding.limits == Span { start: 3, end: 281.4 }
  expect siding.clear.uncounted.size == 1
}

test "a stretch between two crossings counts if it holds a car, though it holds no locomotive" {
  // Passing cars and the clearance take up 2.15 m on each side of a crossing.
  (east, end) = each((Meters(26.5), Meters(24.3)), (Meters(30), Meters(27.8)))
  siding = only_siding("""
    track West at 10 -50 heading 90
      straight 100
    track East at {east} -50 heading 90
      straight 100
    siding Between at 0 0 heading 0 locomotives 0
      straight 40
    """)
  expect siding.limits == Span { start: 12.2, end } and siding.capacity == 1
  expect line_to_clear(siding.reasons?.start) == 0 and line_to_clear(siding.reasons?.end) == 1
}

test "track that's clear for a car, but where a locomotive fouls, isn't a stretch of its own" {
  var yard = yard_of(spur(300))
  yard.fleet.locomotive.width = 4
  siding = Survey(yard).sidings[0]
  expect siding.limits is some(span) and span.start > 55 and siding.clear == ClearTrack {}
}

test "a stretch that only just holds a locomotive keeps all of its length" {
  siding = only_siding("""
    track West at 10 -50 heading 90
      straight 100
    track East at 36.7 -50 heading 90
      straight 100
    siding Between at 0 0 heading 0 locomotives 0
      straight 40.3
    """)
  expect siding.limits == Span { start: 12.2, end: 34.5 } and siding.capacity == 2
}

test "the end margin is kept from a buffer that's just behind the siding's switch" {
  var yard = yard_of("""
    track Main at 0 0 heading 0
      straight 200
      switch S trailing right radius 200 angle 10
      straight 10
      buffer
    siding Spur from S locomotives 0
      straight 300
    """)
  yard.end_margin = 60
  expect Survey(yard).sidings[0].limits?.start == 50
}

test "a siding that may block its spur has limits across the switch, and the spur keeps its own" {
  [long, branch] =
    Survey(yard_of("{with_spur}\nallow Long to block Spur")).sidings else panic("there are two")
  expect long.limits == Span { start: 3, end: 514.4 } and long.capacity == 46
  expect branch.limits == Survey(yard_of(with_spur)).sidings[1].limits
}

test "a branch that an allowed track fails to reach still sets the limits" {
  broken = passing_loop.replace("adjustable", "330").replace("track Main", "siding Main")
  tracks = broken.replace("heading 0", "heading 0 locomotives 0")
  siding = only_siding("{tracks}\nallow Main to block Loop")
  expect siding.limits?.start == 3 and line_to_clear(siding.reasons?.end) == 2
}

test "a train that fits names what it blocks, which isn't a fault, and one that doesn't names nothing" {
  (consist, blocks, has_fault): (Str, List<Size>, Bool) = each(
    ("cars 10 at 3", [], false),
    ("cars 46", [1], false),
    ("cars 46 at 10", [], true),
    ("cars 47", [], true),
  )
  surveyed = Survey(
    yard_of("{with_spur}\nallow Long to block Spur\ntrain Ore on Long locomotives 0 {consist}")
  )
  expect surveyed.sidings[0].standings[0].blocks == blocks and surveyed.has_fault() == has_fault
}
