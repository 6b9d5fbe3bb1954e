// Rectangles at any angle, and whether two of them are close.
import vectors { vec2 }
import ./geometry { Point }

// `axis` is a unit vector. `half_size` is measured along it (x) and across it (y).
pub data Rectangle { center: Point, axis: Point, half_size: Point }

// Returns the smallest rectangle with this axis that holds all of the points.
pub fn Rectangle.around(points: [Point], axis: Point) -> Rectangle {
  require not points.is_empty()

  frame = Rectangle { center: points[0], axis, half_size: vec2(0.0, 0.0) }
  var low = vec2(0.0, 0.0), high = vec2(0.0, 0.0)
  for point in points {
    local = frame.to_local(point)
    low = low.min(local)
    high = high.max(local)
  }

  Rectangle { center: frame.to_world((low + high) / 2.0), axis, half_size: (high - low) / 2.0 }
}

pub fn Rectangle.grown(self, margin: F64) -> Rectangle {
  Rectangle { ..self, half_size: @half_size + vec2(margin, margin) }
}

fn Rectangle.to_local(self, point: Point) -> Point {
  vec2(@axis.dot(point - @center), @axis.cross(point - @center))
}

fn Rectangle.to_world(self, local: Point) -> Point { @center + local.rotate(@axis) }

// The corners are in order around the rectangle.
pub fn Rectangle.corners(self) -> [Point; 4] {
  other = vec2(-@half_size.x, @half_size.y)
  [@to_world(@half_size), @to_world(other), @to_world(-@half_size), @to_world(-other)]
}

// This is 0 for a point inside.
pub fn Rectangle.distance_to(self, point: Point) -> F64 {
  (@to_local(point).abs() - @half_size).max(vec2(0.0, 0.0)).length()
}

// Returns how far all of `other` lies beyond one of this rectangle's sides, if that's positive.
fn Rectangle.separation(self, other: Rectangle) -> F64 {
  along = @axis.dot(other.axis).abs()
  across = @axis.cross(other.axis).abs()
  reach = vec2(other.half_size.dot(vec2(along, across)), other.half_size.dot(vec2(across, along)))
  beyond = @to_local(other.center).abs() - @half_size - reach
  max(beyond.x, beyond.y)
}

pub fn Rectangle.is_closer_than(self, distance: F64, other: Rectangle) -> Bool {
  separation = max(@separation(other), other.separation(self))
  if separation >= distance { return false }

  // Either they overlap, or they come closest at a corner.
  separation <= 0.0
    or other.corners().any(corner => @distance_to(corner) < distance)
    or @corners().any(corner => other.distance_to(corner) < distance)
}
