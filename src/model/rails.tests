// The slow model's track. It's plotted in tiny steps, and shares no geometry with the program.
import math { pi }
import ../layout
import ../yard { Bend, Track, Yard }
import ./yards { Shape, any_yard }

pub data Spot { x: F64, y: F64 }
pub Spot is vector

pub fn Spot.to(self, other: Spot) -> F64 {
  ((@x - other.x) * (@x - other.x) + (@y - other.y) * (@y - other.y)).sqrt()
}

pub data Place { spot: Spot, heading: F64 }

pub fn Place.reversed(self) -> Place { Place { spot: @spot, heading: @heading + pi } }

pub fn Place.meets(self, other: Place) -> Bool {
  @spot.to(other.spot) <= 0.005 and (@heading - other.heading).cos() >= F64(0.01).to_radians().cos()
}

// One piece of track. Its spots are evenly spaced.
pub data Rail { start: Place, end: Place, length: F64, spots: List<Spot> }

pub fn plot(start: Place, length: F64, curvature: F64) -> Rail {
  steps = if curvature == 0.0 { 1 } else { 1 + (length / 0.05).floor().to_int_clamped(0, 99_999) }
  step = length / F64(steps)
  var spots: List<Spot> = [start.spot]
  for index in 0..steps {
    heading = start.heading + (F64(index) + 0.5) * step * curvature
    spots.push(spots[index] + Spot { x: heading.cos(), y: heading.sin() } * step)
  }

  end = Place { spot: spots[steps], heading: start.heading + length * curvature }
  Rail { start, end, length, spots }
}

pub fn Rail.reversed(self) -> Rail {
  Rail { start: @end.reversed(), end: @start.reversed(), length: @length, spots: @spots.reversed() }
}

// Beyond either end, the rails are taken to run straight on.
pub fn spot_at(rails: [Rail], distance: F64) -> Spot {
  var index = 0, left = distance
  while index + 1 < rails.size and left > rails[index].length {
    left -= rails[index].length
    index += 1
  }

  rail = rails[index]
  if left < 0.0 { return plot(rail.start.reversed(), -left, 0.0).end.spot }
  if left > rail.length { return plot(rail.end, left - rail.length, 0.0).end.spot }
  spots = rail.spots
  steps = left / rail.length * F64(spots.size - 1)
  before = steps.floor().to_int_clamped(0, spots.size - 2)
  spots[before] + (spots[before + 1] - spots[before]) * (steps - F64(before))
}

// A track as the model lays it. `miss` is how far it ends from the switch that it's meant to join.
pub data Road {
  track: Track,
  rails: List<Rail> = [],
  adjustable: F64 = 0.0,
  is_joined: Bool = false,
  is_listed: Bool = true,
  miss: F64 = 0.0,
}

pub fn Road.length(self) -> F64 { @rails.sum(rail => rail.length) }
pub fn Road.end(self) -> Place { @rails[@rails.size - 1].end }

// `turn` is 1 to follow the bend as it's listed, and -1 to follow it backward.
fn plot_bend(start: Place, bend: Bend, turn: F64) -> Rail {
  leftward = if bend.side is :left { turn } else { -turn }
  plot(start, F64(bend.radius) * bend.angle, leftward / F64(bend.radius))
}

fn lay_pieces(track: Track, adjustable: F64, edit branches: Map<Text, Rail>) -> Road {
  var road = Road { track, adjustable }
  if track.start is :from(name) { road.rails.push(branches[name]) }
  for piece in track.pieces {
    start = if road.rails.is_empty() and track.start is :at(pose) {
      Place { spot: Spot { x: pose.point.x, y: pose.point.y }, heading: pose.heading }
    } else {
      road.end()
    }

    match piece {
      :straight(length) => road.rails.push(plot(start, F64(length), 0.0))
      :adjustable => if adjustable > 0.0 { road.rails.push(plot(start, adjustable, 0.0)) }
      :curve(bend) => road.rails.push(plot_bend(start, bend, 1.0))
      :switch(switch) => {
        bend = switch.branch
        road.rails.push(plot(start, 2.0 * F64(bend.radius) * (bend.angle / 2.0).tan(), 0.0))
        branches[switch.name] = match switch.direction {
          :facing => plot_bend(start, bend, 1.0)
          :trailing => plot_bend(road.end().reversed(), bend, -1.0)
        }
      }
    }
  }

  road
}

// Finds the length of the adjustable straight that leaves the least gap, by trying lengths.
fn best_adjustable(track: Track, name: Str, edit branches: Map<Text, Rail>) -> F64 {
  if not track.pieces.has(:adjustable) { return 0.0 }
  shortest = lay_pieces(track, 0.0, edit branches).end().spot
  per_meter = lay_pieces(track, 1.0, edit branches).end().spot - shortest
  target = branches[name].end.spot
  var best = 0.0
  for step in [1000.0, 100.0, 10.0, 1.0, 0.1, 0.01, 0.001] {
    tries = List.filled_by(21, index => max(best + F64(index - 10) * step, 0.0))
    best = tries.min_by(length => (shortest + per_meter * length).to(target)) else best
  }

  best
}

// A branch that its track fails to reach follows that track, as a road of its own.
pub fn lay_roads(yard: Yard) -> List<Road> {
  var roads = List<Road>(), branches = Map<Text, Rail>()
  for track in yard.tracks {
    :join(name) = track.end else {
      roads.push(lay_pieces(track, 0.0, edit branches))
      continue
    }

    var road = lay_pieces(track, best_adjustable(track, name, edit branches), edit branches)
    way_in = branches[name].reversed()
    road.miss = road.end().spot.to(way_in.start.spot)
    road.is_joined = road.end().meets(way_in.start)
    if road.is_joined {
      road.rails.push(way_in)
      roads.push(road)
    } else {
      stub = Track { name, role: :running, start: :from(name) }
      roads.extend([road, Road { ..lay_pieces(stub, 0.0, edit branches), is_listed: false }])
    }
  }

  roads
}

// The two may round an adjustable straight to different millimeters.
test "every track lies where the model lays it, and closes or misses as it does" {
  yard = any_yard(each(Shape.all), each(0..20))
  lines = layout.lay_out(yard.tracks).lines
  roads = lay_roads(yard)
  expect lines.size == roads.size
  for index, road in roads {
    line = lines[index]
    expect F64(line.length()).is_near(road.length(), 0.002)
    expect F64(line.adjustable_length else 0).is_near(road.adjustable, 0.0015)
    expect (line.end is :switch(_)) == road.is_joined
    if line.end is :gap(gap) { expect gap.distance().is_near(road.miss, 0.001) }
    for share in 0..=50 {
      distance = road.length() * F64(share) / 50.0
      point = line.chain.pose_at(distance).point
      expect Spot { x: point.x, y: point.y }.to(spot_at(road.rails, distance)) < 0.002
    }
  }
}

test "the yards that are meant to close do, and a broken loop doesn't" {
  shape: Shape = each(:closed_loop, :ladder, :balloon, :barely_closed_loop, :broken_loop)
  joining = lay_roads(any_yard(shape, each(0..20))).filter(road => road.track.end is :join(_))
  expect not joining.is_empty() and joining.all(road => road.is_joined == (shape != :broken_loop))
}
