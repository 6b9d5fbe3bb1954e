import math { pi }

fn meters_in(line: Str) -> Meters {
  var statement = Statement(1, line)
  statement.meters(1, 100)
}

fn angle_in(line: Str) -> F64 {
  var statement = Statement(1, line)
  statement.angle(0.5, 90.0)
}

test "words are read in turn, up to a comment" {
  var statement = Statement(7, "\tyard  Mulga   Flat # east end")
  expect not statement.accept("track")
  expect statement.keyword("track") fails Mistake {
    line_number: some(7),
    message: "expected 'track', but found 'yard'",
  }

  statement.keyword("yard")
  expect statement.finish() fails Mistake { .. }
  expect statement.rest("a title") == "Mulga Flat"
  statement.finish()
}

test "a distance is read exactly, or refused" {
  expect meters_in("1") == 1 and meters_in("12.345") == 12.345 and meters_in("100") == 100
  expect meters_in(each("", "0.999", "100.001", "1.2345", "12m", "nan", "1e99")) fails Mistake {
    ..,
  }
}

test "an angle is in degrees, or is a slope" {
  expect angle_in(each("45", "1:1")).is_near(pi / 4.0, 1e-12)
  expect angle_in(each("0", "91", "nan", "inf", "1:0", "1:-4", "1:", "2:10")) fails Mistake { .. }
}

expect Statement(1, "yard \u{1b}[2J") fails Mistake { .. }
