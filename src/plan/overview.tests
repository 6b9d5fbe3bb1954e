// Measures the overview with its own scale bar, and compares it with the slow model's yard.
import ../fleet { Fleet }
import ../model/clearance { distance_to_side, outline }
import ../model/permits { any_permitting_yard }
import ../model/rails { Road, Spot, lay_roads, spot_at }
import ../model/yards { Shape, any_yard }
import ../trains { Train }
import ../units { Meters, figure, to_meters }
import ../yard { Yard }
import ./sheet
import ./viewer { Mark, of_class, panels }

// The marks are in the yard's own meters.
data Plan { survey: Survey, roads: List<Road>, marks: List<Mark> }

// Each siding has a train that may be past a limit, or even past an end of the rails.
fn any_plan(at: Meters = 12.5) -> Plan {
  var yard = any_yard(each(Shape.all), each(0..3))
  for track in yard.tracks {
    if track.role is :siding(_) {
      yard.trains[track.name] = [Train { name: "Ore", locomotives: 2, cars: 5, at }]
    }
  }

  measured_plan(yard)
}

fn measured_plan(yard: Yard) -> Plan {
  surveyed = Survey(yard)
  roads = lay_roads(yard)
  var marks = panels(sheet.draw(surveyed))[1].marks
  lines = of_class(marks, "ink")
  bar = lines[roads.size]
  caption = marks[marks.size - 1].words
  meters = caption.trim_suffix(" m. North is up.").to_float() else panic("the bar has a length")
  scale = (bar.last().x - bar.first().x) / meters
  origin = roads[0].rails[0].start.spot
  for edit mark in marks {
    for edit point in mark.points {
      offset = (point - lines[0].first()) / scale
      point = vec2(origin.x + offset.x, origin.y - offset.y)
    }
  }

  Plan { survey: surveyed, roads, marks }
}

// The sheet's figures are rounded to a hundredth of a pixel, and so is the scale bar's length.
const tolerance = 0.05

fn is_at(point: Point, spot: Spot) -> Bool { (point - vec2(spot.x, spot.y)).length() < tolerance }

fn is_on(point: Point, road: Road) -> Bool {
  spot = Spot { x: point.x, y: point.y }
  road.rails.any(rail => any index in 1..rail.spots.size {
    distance_to_side(spot, rail.spots[index - 1], rail.spots[index]) < tolerance
  })
}

fn follows(mark: Mark, road: Road, from: F64, to: F64) -> Bool {
  is_at(mark.first(), spot_at(road.rails, from))
    and is_at(mark.last(), spot_at(road.rails, to))
    and mark.points.all(point => is_on(point, road))
}

fn Plan.limited(self) -> List<(Road, Span)> {
  @survey.sidings.filter_map(siding => some((@roads[siding.line], try siding.limits)))
}

test "each track is drawn to scale from end to end, and its usable part from limit to limit" {
  plan = any_plan()
  lines = of_class(plan.marks, "ink")
  for index, road in plan.roads { expect follows(lines[index], road, 0.0, road.length()) }
  usable = of_class(plan.marks, "usable")
  expect usable.size == plan.limited().size
  for index, (road, limits) in plan.limited() {
    expect follows(usable[index], road, F64(limits.start), F64(limits.end))
  }
}

test "each part of a siding that blocks is drawn where it lies" {
  plan = measured_plan(any_permitting_yard(each(Shape.all), each(0..3)))
  var drawn = of_class(plan.marks, "blocking").reversed()
  for siding in plan.survey.sidings {
    for part in siding.blocking_parts() {
      mark = drawn.pop() else panic("a part is missing")
      expect follows(mark, plan.roads[siding.line], F64(part.span.start), F64(part.span.end))
    }
  }

  expect drawn.is_empty()
}

test "each limit has a marker on it, which points into the usable track" {
  plan = any_plan()
  drawn = of_class(plan.marks, "limit")
  expect drawn.size == 2 * plan.limited().size
  for index, (road, limits) in plan.limited() {
    for (marker, limit, inward) in [
      (drawn[2 * index], F64(limits.start), 0.001),
      (drawn[2 * index + 1], F64(limits.end), -0.001),
    ] {
      expect is_at(marker.base(), spot_at(road.rails, limit))
      ahead = spot_at(road.rails, limit + inward) - spot_at(road.rails, limit)
      expect (marker.direction() - vec2(ahead.x, ahead.y) / 0.001).length() < 0.01
    }
  }
}

// A train that's too long can begin before its siding does.
fn any_place() -> Meters { each(12.5, -7.5, -30, 70) }

test "each vehicle with any part on its siding is drawn there, and stands out if it's past a limit" {
  at = any_place()
  plan = any_plan(at)
  Fleet { car, locomotive } = plan.survey.yard.fleet
  var drawn = plan.marks.filter(mark => mark.class is "car" | "locomotive" | "outside").reversed()
  for siding in plan.survey.sidings {
    road = plan.roads[siding.line]
    var end = at
    for index, vehicle in [locomotive, locomotive, car, car, car, car, car] {
      start = end
      end += vehicle.length
      if end <= 0 or start >= to_meters(road.length()) { continue }
      mark = drawn.pop() else panic("a vehicle is missing")
      for corner, spot in outline(road.rails, vehicle, F64(start + end) / 2.0) {
        expect is_at(mark.points[corner], spot)
      }

      is_inside = siding.limits is some(limits) and limits.start <= start and end <= limits.end
      expect mark.class
        == if not is_inside { "outside" } else if index < 2 { "locomotive" } else { "car" }
    }
  }

  expect drawn.is_empty()
}

test "both ends of each gap are marked, and a buffer stop is just beyond its rails" {
  plan = any_plan()
  var ends = List<Spot>()
  for index, road in plan.roads {
    if road.track.end is :join(_) and not road.is_joined {
      ends.extend([road.end().spot, plan.roads[index + 1].end().spot])
    }
  }

  circles = of_class(plan.marks, "gap")
  expect circles.size == ends.size
  for index, end in ends { expect is_at(circles[index].first(), end) }

  stopped = plan.roads.filter(road => road.track.end is :buffer)
  buffers = of_class(plan.marks, "buffer")
  expect buffers.size == stopped.size
  for index, road in stopped {
    expect is_at((buffers[index].points[1] + buffers[index].points[2]) / 2.0, road.end().spot)
  }
}

// Returns the place that the label with these words leads to.
fn Plan.labeled(self, words: Str) -> Point {
  tags = of_class(@marks, "centered")
  index = tags.find_where(tag => tag.words == words) else panic("no label says {words}")
  leader = of_class(@marks, "leader")[index]
  [corner, opposite] = of_class(@marks, "tag")[index].points else panic("a tag is a box")
  for at in [leader.last(), tags[index].first()] {
    expect corner.x <= at.x <= opposite.x and opposite.y <= at.y <= corner.y
  }

  leader.first()
}

test "each siding's capacity is on a label that leads to that siding" {
  plan = any_plan()
  for siding in plan.survey.sidings {
    road = plan.roads[siding.line]
    expect is_on(plan.labeled("{road.track.name}: {report.describe_capacity(siding)}"), road)
  }
}

test "a switch's name leads to its toe, and a gap's size to the end that falls short" {
  plan = any_plan()
  for index, road in plan.roads {
    if road.track.start is :from(name) {
      expect is_at(plan.labeled(name), road.rails[0].start.spot)
    }

    if plan.survey.layout.lines[index].end is :gap(gap) {
      expect is_at(plan.labeled("GAP {figure(to_meters(gap.distance()))} m"), road.end().spot)
    }
  }
}

test "all of the yard is inside the overview's frame" {
  plan = any_plan(any_place())
  [corner, opposite] = plan.marks[0].points else panic("the ground is a box")
  for mark in plan.marks {
    expect mark.points.all(at => corner.x <= at.x <= opposite.x and opposite.y <= at.y <= corner.y)
  }
}
