// Draws the yard once, in meters, for the views on the sheet to show at their own scales.
import markup
import vectors { vec2 }
import ../cuts { PlacedVehicle }
import ../fleet { Fleet }
import ../geometry { Chain, Point, Pose, Segment }
import ../rectangle { Rectangle }
import ../siding { Siding }
import ../survey { Survey }
import ../units { Span }

// The drawing's origin is the middle of the yard, since viewers lose the last digits of large map
// coordinates. Its y runs down the page.
pub type Scene { pub readonly bounds: Rectangle, bodies: List<Body> }

data Body { shape: Rectangle, class: Text }

pub fn Scene.new(survey: Survey) -> Scene {
  bodies = survey.sidings.flat_map(
    siding => train_bodies(siding, survey.layout.lines[siding.line].chain, survey.yard.fleet)
  )
  var points = List<Point>()
  for line in survey.layout.lines {
    for segment in line.chain.segments { points.extend(waypoints(segment, 1.0)) }
  }

  // A vehicle can hang well over the end of its rails.
  around_tracks = frame(points)
  for body in bodies {
    points.append(body.shape.corners().filter(corner => around_tracks.distance_to(corner) > 0.0))
  }

  Scene { bounds: frame(points), bodies }
}

// The margin is for the width of the tracks and the vehicles.
fn frame(points: [Point]) -> Rectangle { Rectangle.around(points, vec2(1.0, 0.0)).grown(3.0) }

// Returns both ends of a segment, and points between them that are at most this many degrees apart.
fn waypoints(segment: Segment, max_degrees: F64) -> List<Point> {
  turn = (segment.length * segment.curvature).abs().to_degrees()
  parts = 1 + ((turn / max_degrees).floor().to_int() else panic("an arc is at most a circle"))
  List.filled_by(parts + 1, part => segment.pose_at(segment.length * F64(part) / F64(parts)).point)
}

pub fn Scene.locate(self, point: Point) -> Point {
  vec2(point.x - @bounds.center.x, @bounds.center.y - point.y)
}

fn Scene.coordinates(self, point: Point) -> Text {
  at = @locate(point)
  "{at.x.to_fixed(3)},{at.y.to_fixed(3)}"
}

pub fn Scene.stroke(self, segments: [Segment], class: Str) -> Html {
  var steps = List<Text>(), pen = ""
  for segment in segments {
    // The pen is lifted over even the smallest miss.
    stops = waypoints(segment, 90.0).map(point => @coordinates(point))
    if stops[0] != pen { steps.push("M{stops[0]}") }
    for stop in stops[1..] { steps.push("{path_command(segment)}{stop}") }
    pen = stops[stops.size - 1]
  }

  "<path class='{class}' d='{steps.join(" ")}'/>\n"
}

fn path_command(segment: Segment) -> Text {
  if segment.curvature == 0.0 { return "L" }
  radius = (1.0 / segment.curvature).abs().round_to(3)
  "A{radius},{radius} 0 0 {if segment.curvature < 0.0 { 1 } else { 0 }} "
}

pub fn Scene.outline(self, rectangle: Rectangle, class: Str) -> Html {
  points = rectangle.corners().map(corner => @coordinates(corner)).join(" ")
  "<polygon class='{class}' points='{points}'/>\n"
}

// A viewer builds all that a view holds, even outside its frame, so each view picks its vehicles.
pub fn Scene.vehicles(self, is_in_view: fn(Rectangle) -> Bool) -> Html {
  var drawn = List<Html>()
  for body in @bodies {
    if is_in_view(body.shape) { drawn.push(@outline(body.shape, body.class)) }
  }

  "<g class='vehicles'>{drawn}</g>"
}

// Defines #tracks, which is all but the vehicles, and #rails, which is just the center lines. Those
// take their width from the view that uses them.
pub fn Scene.definitions(self, survey: Survey) -> Html {
  var beds = List<Html>(), rails = List<Html>(), buffers = List<Html>()
  for siding in survey.sidings {
    chain = survey.layout.lines[siding.line].chain
    beds.push(@stroke(chain.segments, "no-standing"))
    for span in siding.clear.uncounted { beds.push(@stroke_part(chain, span, "uncounted")) }

    // An uncounted stretch can overlap the usable track, so this goes on top.
    if siding.limits is some(limits) { beds.push(@stroke_part(chain, limits, "usable")) }
  }

  for line in survey.layout.lines {
    if line.role is :running { beds.push(@stroke(line.chain.segments, "running")) }
    if line.end is :buffer {
      buffers.push(@buffer_stop(line.chain.pose_at(line.chain.length())))
    }

    rails.push(@stroke(line.chain.segments, "ink"))
  }

  // These come last, since they lie over the very tracks that they block.
  for siding in survey.sidings {
    chain = survey.layout.lines[siding.line].chain
    for part in siding.blocking_parts() { beds.push(@stroke_part(chain, part.span, "blocking")) }
  }

  """
    <defs><g id="tracks">
    <g class="bed">{beds}</g>
    <g id="rails">{rails}</g>
    {buffers}</g></defs>
    """
}

fn Scene.stroke_part(self, chain: Chain, span: Span, class: Str) -> Html {
  @stroke(chain.part(F64(span.start), F64(span.end)), class)
}

fn Scene.buffer_stop(self, end: Pose) -> Html {
  axis = end.forward()
  @outline(Rectangle { center: end.point + axis, axis, half_size: vec2(1.0, 2.5) }, "buffer")
}

// A vehicle is drawn if any part of it is on the siding's rails.
fn train_bodies(siding: Siding, chain: Chain, vehicles: Fleet) -> List<Body> {
  rails = Span { start: 0, end: units.to_meters(chain.length()) }
  var drawn = List<Body>()
  for standing in siding.standings {
    cut = standing.cut(vehicles)
    for index in 0..cut.count {
      placed = cut.vehicle(index, vehicles)
      if placed.span.end <= rails.start or placed.span.start >= rails.end { continue }
      drawn.push(Body { shape: placed.outline(chain), class: class_of(placed, siding.limits) })
    }
  }

  drawn
}

fn class_of(placed: PlacedVehicle, limits: Span?) -> Text {
  is_inside = limits is some(span) and span.covers(placed.span)
  if not is_inside { "outside" } else if placed.is_locomotive { "locomotive" } else { "car" }
}
