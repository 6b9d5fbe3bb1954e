const room = Span { start: 0, end: 500.05 }

fn car_fouls(first: Meters, last: Meters) -> Foul { Foul { first, last, vehicle_length: 11 } }

test "limits are rounded inward, and leave out the fouling positions themselves" {
  expect stopping_limits(room, [], 11) == Span { start: 0, end: 500 }
  expect stopping_limits(room, [car_fouls(450, 489), car_fouls(0, 40)], 11)
    == Span { start: 40.1, end: 460.9 }
  expect stopping_limits(room, [car_fouls(0, 39.999), car_fouls(450.001, 489)], 11)
    == Span { start: 40, end: 461 }
}

test "each limit is set by whichever vehicle needs more room there" {
  locomotive = [(Meters(0), Meters(43)), (Meters(440), Meters(478))].map(((first, last)) => Foul {
    first,
    last,
    vehicle_length: 22,
  })

  expect stopping_limits(room, locomotive + [car_fouls(0, 40), car_fouls(450, 489)], 11)
    == Span { start: 43.1, end: 460.9 }
}

test "a foul in the middle leaves two stretches, and the longer one counts" {
  fouls = [car_fouls(100, 160)]
  expect clear_stretches(room, fouls, 11).has(Span { start: 0, end: 110.9 })
  expect stopping_limits(room, fouls, 11) == Span { start: 160.1, end: 500 }
}

test "there are no limits where no car could stand" {
  expect stopping_limits(room, [car_fouls(0, 489.05)], 11) is none
  expect stopping_limits(Span { start: 3, end: -2 }, [], 11) is none
}

test "a stretch inside a locomotive's foul counts, as far as no locomotive fits in it" {
  locomotive = Foul { first: 0, last: 478, vehicle_length: 22 }
  ends = Span { start: 0, end: 480 }
  expect stopping_limits(ends, [locomotive, car_fouls(0, 40), car_fouls(45, 489)], 11)
    == Span { start: 40.1, end: 55.9 }
  expect stopping_limits(ends, [locomotive, car_fouls(0, 40)], 11) == Span { start: 40.1, end: 62 }
}
