// Checks the stopping limits against a slow model, which shares no geometry with the program. It
// plots each track in tiny steps, stands vehicles on it, and measures between their outlines.
import math { pi }
import random
import ./survey { Survey }
import ./yard_file

data Spot { x: F64, y: F64 }
Spot is vector

fn Spot.to(self, other: Spot) -> F64 { ((@x - other.x).powi(2) + (@y - other.y).powi(2)).sqrt() }

const step = 0.01

// Each part is a length and a curvature. The track starts at (x, 0), heading east.
fn plot(x: F64, parts: [(F64, F64)]) -> List<Spot> {
  var spots: List<Spot> = [Spot { x, y: 0.0 }]
  while F64(spots.size) * step < parts.sum(part => part.0) {
    var left = (F64(spots.size) - 0.5) * step, heading = 0.0
    for (length, curvature) in parts {
      heading += left.clamp(0.0, length) * curvature
      left -= length
    }

    spots.push(spots[spots.size - 1] + Spot { x: heading.cos(), y: heading.sin() } * step)
  }

  spots
}

data Shape { length: F64, width: F64, bogies: F64 }

fn Shape.words(self) -> Text { "length {@length} width {@width} bogies {@bogies}" }

fn Shape.outline(self, track: [Spot], middle: F64) -> [Spot; 4] {
  index = (middle / step).round().to_int() else panic("it's on the track")
  var reach = (@bogies / 2.0 / step).floor().to_int() else panic("it's a small number")
  while track[index - reach].to(track[index + reach]) < @bogies - step { reach += 1 }
  (rear, front) = (track[index - reach], track[index + reach])
  unit = (front - rear) / rear.to(front)
  along = unit * (@length / 2.0)
  across = Spot { x: -unit.y, y: unit.x } * (@width / 2.0)
  center = (rear + front) / 2.0
  [
    center + along + across,
    center - along + across,
    center - along - across,
    center + along - across,
  ]
}

fn distance_to_side(spot: Spot, a: Spot, b: Spot) -> F64 {
  share = ((spot.x - a.x) * (b.x - a.x) + (spot.y - a.y) * (b.y - a.y)) / a.to(b).powi(2)
  spot.to(a + (b - a) * share.clamp(0.0, 1.0))
}

fn least_air(parked: [Spot; 4], passing: [[Spot; 4]]) -> F64 {
  var least = F64.infinity()
  for other in passing {
    if parked[0].to(other[0]) > 30.0 { continue }
    for corner in 0..4 {
      for side in 0..4 {
        least = min(least, distance_to_side(parked[corner], other[side], other[(side + 1) % 4]))
        least = min(least, distance_to_side(other[corner], parked[side], parked[(side + 1) % 4]))
      }
    }
  }

  least
}

fn between(edit rng: random.Rng, low: F64, high: F64) -> F64 {
  (low + (high - low) * rng.float()).round_to(1)
}

fn any_shape(edit rng: random.Rng) -> Shape {
  length = between(edit rng, 8.0, 24.0)
  width = between(edit rng, 2.6, 3.5)
  Shape { length, width, bogies: between(edit rng, length * 0.4, length * 0.9) }
}

// The siding leaves the main line, runs beside it, and then both curve toward each other until they
// cross. So one limit is set by a switch, and the other by two curves.
test "vehicles are clear all the way between the limits, and foul just beyond them" {
  var rng = random.new(each(0..24))
  shapes = [any_shape(edit rng), any_shape(edit rng)]
  clearance = between(edit rng, 0.1, 0.9)
  radius = between(edit rng, 40.0, 160.0)
  degrees = between(edit rng, 14.0, 20.0)
  yard = yard_file.parse("""
    clearance {clearance}
    end-margin 0
    car {shapes[0].words()}
    locomotive {shapes[1].words()}
    track Main at -30 0 heading 0
      straight 30
      switch S facing left radius {radius} angle {degrees}
      straight 150
      curve left radius {radius} angle 60
    siding Spur from S locomotives 1
      straight 16
      curve right radius {radius} angle {degrees}
      straight 105
      curve right radius {radius} angle 60
    """)
  found = Survey(yard).sidings[0].limits else panic("the middle of the siding is clear")
  (start, end) = (F64(found.start), F64(found.end))

  arc = radius * degrees.to_radians()
  through = 2.0 * radius * (degrees.to_radians() / 2.0).tan()
  (left, right, last_arc) = (1.0 / radius, -1.0 / radius, radius * pi / 3.0)
  main_line = plot(-30.0, [(180.0 + through, 0.0), (last_arc, left), (30.0, 0.0)])
  siding = plot(0.0, [(arc, left), (16.0, 0.0), (arc, right), (105.0, 0.0), (last_arc, right)])
  var passing = List<[Spot; 4]>()
  for shape in shapes {
    for index in 1500..main_line.size - 1500 by 5 {
      passing.push(shape.outline(main_line, F64(index) * step))
    }
  }

  // The model's steps make it good to about 3 mm.
  for shape in shapes {
    for share in 0..=20 {
      middle = start + shape.length / 2.0 + (end - start - shape.length) * F64(share) / 20.0
      expect least_air(shape.outline(siding, middle), passing) > clearance - 0.003
    }
  }

  for (limit, inward) in [(start, 1.0), (end, -1.0)] {
    expect shapes.any(shape => {
      middle = limit + inward * (shape.length / 2.0 - 0.15)
      least_air(shape.outline(siding, middle), passing) < clearance
    })
  }
}
