import ./samples { passing_loop, settings, yard_of }

fn mistake_in(text: Str) -> Text {
  _ = parse(text) catch e { return "{e.line_number else 0}: {e.message}" }
  "accepted"
}

// Returns the mistake in the passing loop, once `from` is replaced by `to`.
fn mistake_after(from: Str, to: Str) -> Text {
  mistake_in("{settings}\n{passing_loop}".replace(from, to))
}

test "a yard is read with its settings, tracks and pieces" {
  read = yard_of("yard Mulga Flat\n\n# A comment\n{passing_loop}")
  expect read.title == "Mulga Flat" and read.clearance == 0.5 and read.end_margin == 3
  expect read.fleet.car == Vehicle { length: 11, width: 3.3, bogie_spacing: 7 }
  expect read.fleet.locomotive == Vehicle { length: 22, width: 3.1, bogie_spacing: 14 }
  curve = Piece.curve(Bend { side: :right, radius: 200, angle: F64(10).to_radians() })
  expect read.tracks[1] == Track {
    name: "Loop",
    role: :siding(2),
    start: :from("W"),
    pieces: [curve, :adjustable, curve],
    end: :join("E"),
  }
}

test "a file from Windows is read" {
  expect mistake_in("\u{feff}{settings}\n{passing_loop}".replace("\n", "\r\n")) == "accepted"
}

test "each setting is needed exactly once" {
  expect mistake_in("") == "0: the yard has no tracks"
  setting = settings.lines()[each(0..4)]
  expect mistake_after(setting, "")
    == "0: the '{setting.cut(' ').0}' line is missing from above the tracks"
  expect mistake_after("join E", "join E\n{setting}") == "16: this was already given above"
}

test "each switch has exactly one track on its branch" {
  expect mistake_after("join E", "join X") == "15: no switch named X is listed above"
  expect mistake_after("join E", "join W") == "15: switch W already has a track on its branch"
  expect mistake_after("straight 400", "switch X facing left radius 200 angle 1:10")
    == "8: no track starts from switch X, or joins it"
}

test "a name can't be used twice" {
  expect mistake_after("switch E", "switch W") == "9: there's already a switch named W"
  expect mistake_after("Loop", "Main") == "11: there's already a track named Main"
}

test "an adjustable straight closes one loop, by itself" {
  expect mistake_after("join E", "straight adjustable")
    == "15: a track can have only one adjustable straight"
  expect mistake_after("join E", each("buffer", "track Other from E"))
    == "13: a track with an adjustable straight has to end in a join"
}

test "an adjustable straight can't move the switch that it's meant to reach" {
  tracks = samples.balloon.replace("adjustable", "9").replace("straight 80", "straight adjustable")
  expect mistake_in("{settings}\n{tracks}")
    == "11: the adjustable straight is before switch B, so it would move it too"
}

expect mistake_in("{settings}\ntrack Main at 0 0 heading 0") == "0: Main has no pieces"

test "a piece belongs to a track that hasn't ended" {
  expect mistake_in("straight 5") == "1: begin a track or a siding before this line"
  expect mistake_after("join E", "join E\n{each("straight 5", "buffer")}")
    == "16: begin a track or a siding before this line"
}

test "a vehicle has to be able to stand on the track" {
  expect mistake_after("bogies 7", "bogies 12").starts_with("3: expected meters from 1 to 11,")
  expect mistake_after("radius 200", "radius 21").starts_with("7: expected meters from 22 to")
}

test "a train needs a siding, and has it to itself unless it has a place" {
  ore = "train Ore on Loop locomotives 2 cars 30"
  expect yard_of("{passing_loop}\n{ore} at 45.5").trains["Loop"]
    == [Train { name: "Ore", locomotives: 2, cars: 30, at: 45.5 }]
  (lines, mistake) = each(
    ("{ore}\n{ore}", "17: to share Loop, each train needs an 'at'"),
    (ore.replace("Loop", "Main"), "16: no siding named Main is listed above"),
    (ore.replace("2 cars 30", "0 cars 0"), "16: a train needs a locomotive or a car"),
    (ore.replace("30", "-1"), "16: expected a whole number from 0 to 100000, but found '-1'"),
  )
  expect mistake_after("join E", "join E\n{lines}") == mistake
}

test "the first line that would have a train with no place share a siding is refused" {
  places = [each("", "at 300"), each("", "at 50"), each("", "at 50")]
  lines = places.map(place => Text("train Cut on Loop locomotives 0 cars 1 {place}")).join("\n")
  if places.find("") is some(index) {
    expect mistake_after("join E", "join E\n{lines}")
      == "{16 + max(index, 1)}: to share Loop, each train needs an 'at'"
  } else {
    expect yard_of("{passing_loop}\n{lines}").trains["Loop"].filter_map(train => train.at)
      == [300, 50, 50]
  }
}

const with_spare = "join E\nsiding Spare at 0 50 heading 0 locomotives 0\nstraight 100"

test "a siding may be allowed to block any other tracks, even from among its pieces" {
  lines = "allow Loop to block Main\nallow Loop to block Spare\nstraight 5"
  read = yard_of("{passing_loop.replace("join E", with_spare)}\n{lines}")
  expect read.permits.allows("Loop", "Main") and read.permits.allows("Loop", "Spare")
  expect not read.permits.allows("Spare", "Loop") and not read.permits.allows("Spare", "Main")
  expect read.tracks[2].pieces.size == 2
}

test "an allow line needs a siding and another track above it, and is given once and one way" {
  (line, mistake) = each(
    ("allow Later to block Main", "no siding named Later is listed above"),
    ("allow Loop to block Later", "no track named Later is listed above"),
    ("allow Loop to block W", "no track named W is listed above"),
    ("allow Main to block Loop", "no siding named Main is listed above"),
    ("allow Loop to block Loop", "Loop can't block itself"),
    ("allow Loop to block Spare", "Loop is already allowed to block Spare"),
    (
      "allow Spare to block Loop",
      "Loop is allowed to block Spare, and two sidings can't block each other",
    ),
    ("allow Loop to Main", "expected 'block', but found 'Main'"),
    ("allow Loop to block Main Spare", "expected the end of the line, but found 'Spare'"),
  )
  later = "siding Later at 0 90 heading 0 locomotives 0\nstraight 100"
  expect mistake_after("join E", "{with_spare}\nallow Loop to block Spare\n{line}\n{later}")
    == "19: {mistake}"
}

test "no word is ignored" {
  expect mistake_after("straight 400", "strait 400") == "8: a line can't begin with 'strait'"
  expect mistake_after("straight 400", "straight 400 ft")
    == "8: expected the end of the line, but found 'ft'"
}
