// The center line of a track. Distances are in meters, with x to the east and y to the north.
// Headings are in radians, counterclockwise from east.
import math { pi, tau }
import vectors { vec2 }

pub type Point = vectors.Vec2<F64>

pub data Pose { point: Point, heading: F64 }

pub fn Pose.forward(self) -> Point { vec2(@heading.cos(), @heading.sin()) }

pub fn Pose.turned(self, angle: F64) -> Pose {
  Pose { point: @point, heading: normal_angle(@heading + angle) }
}

pub fn Pose.reversed(self) -> Pose { @turned(pi) }

fn Pose.moved(self, distance: F64) -> Pose {
  Pose { ..self, point: @point + @forward() * distance }
}

// Returns the same angle, between -pi and pi.
pub fn normal_angle(angle: F64) -> F64 { angle - tau * (angle / tau).round() }

// A straight or a circular arc. Its curvature is 1 / radius, and is positive to the left.
pub data Segment { start: Pose, length: F64, curvature: F64 = 0.0 }

pub fn Segment.pose_at(self, distance: F64) -> Pose {
  turn = distance * @curvature
  chord = if @curvature == 0.0 { distance } else { 2.0 * (turn / 2.0).sin() / @curvature }
  point = @start.point + @start.turned(turn / 2.0).forward() * chord
  Pose { point, heading: @start.turned(turn).heading }
}

pub fn Segment.end(self) -> Pose { @pose_at(@length) }

pub fn Segment.reversed(self) -> Segment {
  Segment { start: @end().reversed(), length: @length, curvature: -@curvature }
}

// Segments that follow each other. Each keeps its own position, so a chain never closes a gap.
pub type Chain {
  pub readonly segments: List<Segment>,
  ends: List<F64>,  // how far along the chain each segment ends
}

pub fn Chain.new(take segments: List<Segment>) -> Chain {
  require not segments.is_empty()

  var ends = List<F64>(), total = 0.0
  for segment in segments {
    total += segment.length
    ends.push(total)
  }

  Chain { segments, ends }
}

pub fn Chain.length(self) -> F64 { @ends[@ends.size - 1] }

// The first and last segments stand for all that's beyond the chain's ends.
fn Chain.index_at(self, distance: F64) -> Int {
  @ends[..@ends.size - 1].partition_point(end => end < distance)
}

fn Chain.start_of(self, index: Int) -> F64 { @ends[index] - @segments[index].length }

// Beyond its ends, a chain runs straight on.
pub fn Chain.pose_at(self, distance: F64) -> Pose {
  if distance < 0.0 { return @segments[0].start.moved(distance) }
  if distance > @length() {
    return @segments[@segments.size - 1].end().moved(distance - @length())
  }

  index = @index_at(distance)
  @segments[index].pose_at(distance - @start_of(index))
}

// Returns the segments between two distances along the chain, with the outer ones cut short.
pub fn Chain.part(self, from: F64, to: F64) -> List<Segment> {
  var found = List<Segment>()
  for index in @index_at(from)..=@index_at(to) {
    begin = max(from, @start_of(index))
    start = @segments[index].pose_at(begin - @start_of(index))
    found.push(Segment { ..@segments[index], start, length: min(to, @ends[index]) - begin })
  }

  found
}

// How much a part of a chain differs from one straight line. Where two segments barely meet there's
// a small miss, in position and in heading. These add up all of the part's misses.
pub data Unevenness { max_curvature: F64, position_miss: F64 = 0.0, heading_miss: F64 = 0.0 }

pub fn Chain.unevenness(self, from: F64, to: F64) -> Unevenness {
  first = @index_at(from)
  var found = Unevenness { max_curvature: @segments[first].curvature.abs() }
  for index in first + 1..=@index_at(to) {
    before = @segments[index - 1].end()
    segment = @segments[index]
    found.max_curvature = max(found.max_curvature, segment.curvature.abs())
    found.position_miss += (segment.start.point - before.point).length()
    found.heading_miss += normal_angle(segment.start.heading - before.heading).abs()
  }

  found
}
