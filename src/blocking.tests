fn blockable(line: Size, first: Meters, last: Meters, vehicle_length: Meters = 11) -> Blockable {
  Blockable { line, fouls: [Foul { first, last, vehicle_length }] }
}

test "a train is widened to the marks, and blocks a track if a vehicle in that span would foul" {
  (start, end, lines): (Meters, Meters, List<Size>) =
    each((0, 110.9, []), (0, 110.901, [7]), (160.1, 300, []), (160.099, 300, [7]), (0, 300, [7]))
  expect blocked_lines(Span { start, end }, [blockable(7, 100, 160)]) == lines
}

test "a train that's shorter than a locomotive doesn't block what only a locomotive would foul" {
  tracks = [blockable(7, 100, 160, 22)]
  expect blocked_lines(Span { start: 120, end: 141.9 }, tracks).is_empty()
  expect blocked_lines(Span { start: 120, end: 142 }, tracks) == [7]
}

test "a train stops short of a foul if it can, and otherwise goes as far as it can" {
  (length, end): (Meters, Meters) =
    each((39.9, 200), (39.901, 110.9), (110.9, 110.9), (110.901, 200))
  expect best_end(length, Span { start: 0, end: 200 }, [blockable(7, 100, 160)]) == end
}

test "a track that's fouled twice counts once" {
  twice = Blockable { line: 7, fouls: blockable(7, 150, 160).fouls + blockable(7, 180, 189).fouls }
  expect best_end(100, Span { start: 0, end: 200 }, [blockable(8, 70, 80), twice]) == 200
}

fn spans(ends: [(Meters, Meters)]) -> List<Span> { ends.map(((start, end)) => Span { start, end }) }

test "stretches are listed once each, from the start, and may overlap" {
  given = spans([(150, 200), (0, 30), (100, 160), (50, 70), (50, 80), (100, 160), (190, 250)])
  expect stretches_between(Span { start: 50, end: 200 }, given)
    == spans([(50, 80), (100, 160), (150, 200)])
}

test "each part outside the stretches has the tracks that are blocked there, and no others" {
  tracks = [
    blockable(5, 0, 4),
    blockable(6, 100, 160),
    blockable(7, 140, 165),
    blockable(8, 289.5, 295),
  ]
  expect parts_outside(Span { start: 0, end: 300 }, spans([(4.1, 110.9), (165.1, 300)]), tracks)
    == [
      BlockingPart { span: Span { start: 0, end: 4.1 }, lines: [5] },
      BlockingPart { span: Span { start: 110.9, end: 165.1 }, lines: [6, 7] },
    ]
}
