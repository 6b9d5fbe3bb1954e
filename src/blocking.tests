fn blockable(line: Size, first: Meters, last: Meters, vehicle_length: Meters = 11) -> Blockable {
  Blockable { line, fouls: [Foul { first, last, vehicle_length }] }
}

test "a train is widened to the marks, and blocks a track if a vehicle in that span would foul" {
  (start, end, lines): (Meters, Meters, List<Size>) =
    each((0, 110.9, []), (0, 110.901, [7]), (160.1, 300, []), (160.099, 300, [7]), (0, 300, [7]))
  expect blocked_lines(Span { start, end }, [blockable(7, 100, 160)]) == lines
}

test "a train that's shorter than a locomotive doesn't block what only a locomotive would foul" {
  tracks = [blockable(7, 100, 160, 22)]
  expect blocked_lines(Span { start: 120, end: 141.9 }, tracks).is_empty()
  expect blocked_lines(Span { start: 120, end: 142 }, tracks) == [7]
}
