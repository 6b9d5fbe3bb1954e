import ./samples { sample_fleet }

test "a cut's vehicles stand end to end and fill its span, with the locomotives first" {
  (locomotives, cars) = (each(0..4), each(0..4))
  whole = Cut(locomotives, cars, -7.5, sample_fleet)
  var start: Meters = -7.5
  for index in 0..locomotives + cars {
    is_locomotive = index < locomotives
    vehicle = if is_locomotive { sample_fleet.locomotive } else { sample_fleet.car }
    span = Span { start, end: start + vehicle.length }
    expect whole.vehicle(index, sample_fleet) == PlacedVehicle { vehicle, is_locomotive, span }
    start = span.end
  }

  expect whole.span == Span { start: -7.5, end: start }
}

test "splitting a cut moves and loses none of its vehicles" {
  whole = Cut(2, 3, 40, sample_fleet)
  count = each(0..=5)
  (front, rear) = whole.split(count, sample_fleet)
  expect front.count == count and vehicles_of(front) + vehicles_of(rear) == vehicles_of(whole)
  expect (front.span.start, front.span.end, rear.span.end) == (40, rear.span.start, 117)
}

fn vehicles_of(cut: Cut) -> List<PlacedVehicle> {
  List.filled_by(cut.count, index => cut.vehicle(index, sample_fleet))
}
