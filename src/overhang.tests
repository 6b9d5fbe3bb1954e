import ./geometry { Pose, Segment }
import ./units

const origin = Pose { point: vec2(0.0, 0.0), heading: 0.0 }
const locomotive = Vehicle { length: 22, width: 3, bogie_spacing: 14 }

test "on a circle, the middle cuts in and the ends swing out as the textbook says" {
  radius = each(22.0, 100.0, 800.0)
  circle = Chain([Segment { start: origin, length: 100.0, curvature: 1.0 / radius }])
  body = body_at(circle, locomotive, 50.0)
  hub = vec2(0.0, radius)
  to_chord = (radius * radius - 7.0 * 7.0).sqrt()
  expect body.distance_to(hub).is_near(to_chord - 1.5, 1e-5)
  outermost = (to_chord + 1.5).hypot(11.0)
  expect body.corners().count(corner => (corner - hub).length().is_near(outermost, 1e-5)) == 2
}

test "on a straight, a vehicle sweeps just its own width" {
  bounds = Sweep(Chain([Segment { start: origin, length: 500.0 }]), locomotive, 20.0, 420.0).bounds
  expect (bounds.center - vec2(220.0, 0.0)).length() < 1e-9
  expect (bounds.half_size - vec2(211.0, 1.5)).length() < 1e-9
}

type Short = Int where 1 <= it <= 22
type Turn = Int where -2 <= it <= 2
data Part { length: Short, turn: Turn, is_misaligned: Bool }

// A turn of 2 is the tightest that's allowed for a vehicle of 22 m, and a misaligned part is as far
// out as ends that meet can be.
fn winding_track(parts: [Part]) -> Chain {
  var segments: List<Segment> = [Segment { start: origin, length: 10.0 }]
  for part in parts {
    var start = segments[segments.size - 1].end()
    if part.is_misaligned {
      start.point += start.forward().perpendicular() * 0.005
      start.heading += F64(0.01).to_radians()
    }

    segments.push(Segment { start, length: F64(part.length), curvature: F64(part.turn) / 44.0 })
  }

  Chain(segments)
}

fn vehicle_of(width: Short, bogie_spacing: Short) -> Vehicle {
  Vehicle { length: 22, width: units.Meters(width), bogie_spacing: units.Meters(bogie_spacing) }
}

test "the swept bounds hold the vehicle all the way, whatever its shape and the curves" (
  parts: List<Part>,
  width: Short,
  bogie_spacing: Short,
  start: Short,
) {
  chain = winding_track(parts)
  vehicle = vehicle_of(width, bogie_spacing)
  for distance in [0.01, 0.3, 2.0, 9.0, 70.0] {
    bounds = Sweep(chain, vehicle, F64(start), F64(start) + distance).bounds
    for step in 0..=40 {
      body = body_at(chain, vehicle, F64(start) + distance * F64(step) / 40.0)
      expect body.corners().all(corner => bounds.distance_to(corner) < 1e-5)
    }
  }
}

fn check_crossing(before: Part, after: Part, width: Short, bogie_spacing: Short) {
  chain = winding_track([before, after])
  vehicle = vehicle_of(width, bogie_spacing)
  joint = 10.0 + F64(before.length)
  crossings = [-1.0, 1.0].map(direction => position_from_bogie(chain, vehicle, joint, direction))
  for place in crossings + [joint] {
    for from in [place - 0.0117, place - 0.0063, place - 0.0011, place + 0.0013] {
      bounds = Sweep(chain, vehicle, from, from + 0.01).bounds
      corners = List
        .filled_by(78, step => body_at(chain, vehicle, from + 0.01 * F64(step) / 77.0))
        .flat_map(body => copy body.corners()[..])
      expect corners.all(corner => bounds.distance_to(corner) < 1e-5)

      // If both bogies cross a miss almost at once, the vehicle swings out unseen by these samples.
      if before.is_misaligned and after.is_misaligned and before.length == bogie_spacing {
        continue
      }

      expect (bounds.half_size - Rectangle.around(corners, bounds.axis).half_size).length() < 0.001
    }
  }
}

test "over a centimeter, the bounds hold the vehicle and little else, even as it crosses a miss" (
  before: Part,
  after: Part,
  width: Short,
  bogie_spacing: Short,
) {
  check_crossing(before, after, width, bogie_spacing)
}

test "a bogie doesn't flicker across a miss while the other is on a tight curve" {
  straight = Part { length: 1, turn: 0, is_misaligned: false }
  check_crossing(straight, Part { length: 8, turn: 2, is_misaligned: true }, 1, 8)
}

data Mover { parts: List<Part>, width: Short, bogie_spacing: Short, start: Short }

// Returns the sweep, and some of the places in it. Its track is moved `north` meters.
fn Mover.run(self, north: F64, distance: F64) -> (Sweep, List<Rectangle>) {
  var segments = winding_track(@parts).segments
  for edit segment in segments { segment.start.point.y += north }
  (chain, vehicle, from) = (Chain(segments), vehicle_of(@width, @bogie_spacing), F64(@start))
  bodies = List.filled_by(9, step => body_at(chain, vehicle, from + distance * F64(step) / 8.0))
  (Sweep(chain, vehicle, from, from + 2.0 * distance).halves(chain, vehicle)[0], bodies)
}

test "two sweeps are never said to be further apart than any two of their places" (
  one: Mover,
  other: Mover,
  apart: Short,
) {
  for distance in [0.0, 0.3, 2.0] {
    (sweep, bodies) = one.run(0.0, distance)
    for other_distance in [0.0, 0.3, 2.0] {
      (other_sweep, others) = other.run(2.0 * F64(apart), other_distance)
      var air = F64.infinity()
      for corner in others.flat_map(body => copy body.corners()[..]) {
        for body in bodies { air = min(air, body.distance_to(corner)) }
      }

      expect sweep.may_be_closer_than(air + 1e-5, other_sweep)
    }
  }
}

test "a corner that grazes the next road's vehicle is found, wherever that is in the two ranges" {
  radius = each(22.0, 190.0, 2000.0)
  [inner, outer] = [radius, radius + 9.0].map(size => {
    start = Pose { point: vec2(0.0, -size), heading: 0.0 }
    Chain([Segment { start, length: 130.0, curvature: 1.0 / size }])
  }) else panic("there are two")

  // The corner comes closest where it's on the same spoke as the other vehicle's middle.
  corner = body_at(inner, locomotive, 40.0).corners()[3]
  level = (radius + 9.0) * corner.x.atan2(-corner.y)
  air = body_at(outer, locomotive, level).distance_to(corner)
  (reach, other_reach) = (each(0.0, 0.1, 1.0, 5.0), each(0.0, 0.1, 1.0, 5.0))
  passing = Sweep(inner, locomotive, 40.0 - reach, 40.0 + reach * each(0.3, 1.0))
  parked = Sweep(outer, locomotive, level - other_reach, level + other_reach)
  expect parked.may_be_closer_than(air + 1e-7, passing)
}
