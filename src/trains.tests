import ./fleet { Vehicle }

const ore = Fleet {
  car: Vehicle { length: 11, width: 3.3, bogie_spacing: 7 },
  locomotive: Vehicle { length: 22, width: 3.1, bogie_spacing: 14 },
}

// The train is 154 m long.
fn verdict(at: Meters?, limits: Span?) -> Verdict {
  stand(Train { name: "Ore", locomotives: 2, cars: 10, at }, ore, limits, []).verdict
}

test "a train may touch both limits, but not pass one by a millimeter" {
  expect verdict(none, Span { start: 40, end: 194 }) == :fits(0)
  expect verdict(none, Span { start: 40.001, end: 194 }) == :too_long(0.001)
}

test "a train that's short enough still has to stand between the limits" {
  limits = Span { start: 40, end: 200 }
  expect verdict(40, limits) == :fits(6) and verdict(46, limits) == :fits(6)
  expect verdict(39.999, limits) == :misplaced(0.001)
  expect verdict(48, limits) == :misplaced(2)
}

expect verdict(none, none) == :nowhere_to_stand
