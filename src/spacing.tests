import vectors { vec2 }
import ./fleet { Vehicle }
import ./geometry { Pose, Segment }
import ./samples { sample_fleet }
import ./trains { Train }

const cut = Train { name: "Cut", locomotives: 0, cars: 12 }

// Returns whether two such trains are too close by rail and by air, with `gap` between their ends.
fn closeness(
  train: Train,
  gap: Meters,
  curvature: F64,
  vehicles: Fleet = sample_fleet,
) -> (Bool, Bool) {
  start = Pose { point: vec2(665_000.0, 7_750_000.0), heading: 1.0 }
  chain = Chain([Segment { start, length: 300.0, curvature }])
  spacing = Spacing { chain, vehicles, clearance: 0.5 }
  first = trains.stand(Train { ..train, at: 0 }, vehicles, none, [])
  second = trains.stand(Train { ..train, at: first.span.end + gap }, vehicles, none, [])
  found = (spacing.is_close_by_rail(first, second), spacing.is_close_by_air(first, second))
  expect found == (spacing.is_close_by_rail(second, first), spacing.is_close_by_air(second, first))
  found
}

test "on a straight, the clearance is enough and a millimeter less isn't" {
  expect closeness(cut, 0.5, 0.0) == (false, false)
  expect closeness(cut, 0.499, 0.0) == (true, true)
}

test "trains that touch, overlap or stand in the very same place are too close" {
  gap: Meters = each(0, -0.001, -60, -132)
  expect closeness(cut, gap, 0.0).0
}

test "on a curve, the inner corners need more than the clearance along the rails" {
  // At a radius of 100 m, a car's inner side is 98.289 m from the center, so its corner is 98.443 m
  // from it and 0.0559 radians from the car's middle. Air of 0.5 m takes another 0.00508, which
  // puts the two middles 11.688 m apart by rail.
  curvature = each(0.01, -0.01)
  expect closeness(cut, 0.688, curvature) == (false, false)
  expect closeness(cut, 0.687, curvature) == (false, true)
}

test "two wide locomotives can be too close, with a small car between them that's clear" {
  vehicles = Fleet {
    car: Vehicle { length: 1, width: 1, bogie_spacing: 1 },
    locomotive: Vehicle { length: 20, width: 12, bogie_spacing: 14 },
  }

  shunter = Train { name: "Shunter", locomotives: 1, cars: 1 }
  expect closeness(shunter, 2, 1.0 / 30.0, vehicles) == (false, true)
  expect closeness(shunter, 5, 1.0 / 30.0, vehicles) == (false, false)
}
