// The ground that a vehicle covers. Only its bogies follow the track, so on a curve its middle cuts
// inside and its ends swing out. A vehicle's position is the distance along the track to its
// middle.
import vectors { vec2 }
import ./fleet { Vehicle }
import ./geometry { Chain, Point, Unevenness }
import ./rectangle { Rectangle }

// Each round cuts the error by a factor of 7 or more, since no radius is less than a bogie spacing.
const max_rounds = 10

// The search for fouls ends with ranges shorter than this, so their bounds have to be tight.
const short_range = 0.025
const tiny_steps = 100

// Anything less is only the rounding of floats.
const least_miss = 1e-6

pub fn body_at(chain: Chain, vehicle: Vehicle, position: F64) -> Rectangle {
  // The bogies are a fixed distance apart in a straight line, so they're further apart by rail.
  spacing = F64(vehicle.bogie_spacing)
  var reach = spacing / 2.0, rounds = 0
  loop {
    rear = chain.pose_at(position - reach).point
    front = chain.pose_at(position + reach).point
    chord = (front - rear).length()

    // A bogie that's right on a miss may change sides each round. Always stopping on the nearer
    // side has it cross only once as the vehicle moves.
    last_round = if chord < spacing { max_rounds } else { max_rounds + 1 }
    if chord.is_near(spacing, 1e-6) or rounds >= last_round {
      half_size = vec2(F64(vehicle.length), F64(vehicle.width)) / 2.0
      return Rectangle { center: (rear + front) / 2.0, axis: (front - rear) / chord, half_size }
    }

    reach += (spacing - chord) / 2.0
    rounds += 1
  }
}

// Returns the position of a vehicle that has one bogie at `bogie`. The other is ahead of it if
// `direction` is 1, and behind it if that's -1.
pub fn position_from_bogie(chain: Chain, vehicle: Vehicle, bogie: F64, direction: F64) -> F64 {
  spacing = F64(vehicle.bogie_spacing)
  fixed = chain.pose_at(bogie).point
  var by_rail = spacing
  for _ in 0..max_rounds {
    by_rail += spacing - (chain.pose_at(bogie + direction * by_rail).point - fixed).length()
  }

  bogie + direction * by_rail / 2.0
}

// A vehicle at every position from `from` to `to`. The bounds hold all of that. They're exact on a
// straight, and on a curve they tighten as the two come together.
pub type Sweep {
  pub readonly bounds: Rectangle,
  from: F64,
  to: F64,
  ends: [Rectangle; 2],
  stray: Stray,
}

pub fn Sweep.new(chain: Chain, vehicle: Vehicle, from: F64, to: F64) -> Sweep {
  ends = [body_at(chain, vehicle, from), body_at(chain, vehicle, to)]
  sweep_between(chain, vehicle, from, to, ends)
}

// The chain and the vehicle have to be those that it was made from.
pub fn Sweep.halves(self, chain: Chain, vehicle: Vehicle) -> [Sweep; 2] {
  middle = (@from + @to) / 2.0
  body = body_at(chain, vehicle, middle)
  [
    sweep_between(chain, vehicle, @from, middle, [@ends[0], body]),
    sweep_between(chain, vehicle, middle, @to, [body, @ends[1]]),
  ]
}

fn sweep_between(
  chain: Chain,
  vehicle: Vehicle,
  from: F64,
  to: F64,
  ends: [Rectangle; 2],
) -> Sweep {
  [first, last] = ends
  axis = (first.axis + last.axis).normalize() else first.axis
  ride = Ride(chain, vehicle, from, to)
  stray = ride.max_stray()
  margin = stray.at(first.half_size.length())

  // The margin for a miss doesn't shrink with the range, so over a short one, tiny steps can be
  // tighter. If both bogies cross a miss, the steps might skip what's between the two crossings.
  are_steps_tighter = to - from < short_range and margin > step_margin(from, to)
  bounds = if are_steps_tighter and not ride.both_bogies_cross_a_miss() {
    bounds_by_steps(chain, vehicle, from, to, axis)
  } else {
    bounds_by_ends(ends, margin, axis)
  }

  Sweep { bounds, from, to, ends, stray }
}

// `margin` is how far a corner can stray on its way from one end to the other.
fn bounds_by_ends(ends: [Rectangle; 2], margin: F64, axis: Point) -> Rectangle {
  [a, b, c, d] = ends[0].corners()
  [e, f, g, h] = ends[1].corners()
  Rectangle.around([a, b, c, d, e, f, g, h], axis).grown(margin)
}

fn bounds_by_steps(chain: Chain, vehicle: Vehicle, from: F64, to: F64, axis: Point) -> Rectangle {
  var corners = List<Point>()
  for index in 0..=tiny_steps {
    corners.extend(body_at(chain, vehicle, from + step_length(from, to) * F64(index)).corners())
  }

  Rectangle.around(corners, axis).grown(step_margin(from, to))
}

fn step_length(from: F64, to: F64) -> F64 { (to - from) / F64(tiny_steps) }

// Except as a bogie crosses a miss, no corner moves twice as far as the vehicle does.
fn step_margin(from: F64, to: F64) -> F64 { 2.0 * step_length(from, to) }

// This is false only if the two keep the clearance, wherever each is in its range.
pub fn Sweep.may_be_closer_than(self, clearance: F64, other: Sweep) -> Bool {
  @bounds.is_closer_than(clearance, other.bounds)
    and not @has_to_one_side(other, clearance)
    and not other.has_to_one_side(self, clearance)
}

// Whether all of the other vehicle stays the clearance beyond one side of this one. The side turns
// with the vehicle, so halving the ranges leaves a quarter of the doubt, where the bounds keep
// half. That's what rules out roads that only just clear each other all around a curve.
fn Sweep.has_to_one_side(self, other: Sweep, clearance: F64) -> Bool {
  side = if @ends[0].axis.cross(other.bounds.center - @ends[0].center) > 0.0 { 1.0 } else { -1.0 }
  needed = @ends[0].half_size.y + clearance + other.stray.at(other.ends[0].half_size.length())

  // Seen from this vehicle, a corner strays as a point on that arm would, and by the middle's share
  // once more, since the vehicle moves past it while turning.
  @ends.all(body => other.ends.all(beside => beside.corners().all(corner => {
    arm = corner - body.center
    stray = @stray.at(arm.length() + @to - @from) + @stray.at_middle
    side * body.axis.cross(arm) >= needed + stray
  })))
}

// How far a point that moves with a vehicle can stray from the straight line between its first and
// last places. That grows with the point's arm, which is its distance from the vehicle's middle.
data Stray { at_middle: F64, per_meter: F64 }

fn Stray.at(self, arm: F64) -> F64 { @at_middle + @per_meter * arm }

// What a vehicle's bogies run over while it moves `distance` meters.
data Ride {
  distance: F64,
  bogie_spacing: F64,
  track: Unevenness,

  // The misses in position that each bogie crosses. One that stays between them moves nothing.
  rear_miss: F64 = 0.0,
  front_miss: F64 = 0.0,
}

fn Ride.new(chain: Chain, vehicle: Vehicle, from: F64, to: F64) -> Ride {
  spacing = F64(vehicle.bogie_spacing)
  track = chain.unevenness(from - spacing, to + spacing)
  smooth = Ride { distance: to - from, bogie_spacing: spacing, track }
  if track.position_miss == 0.0 or from == to { return smooth }

  // Each bogie is about this far from the middle, by rail. The arc is up to 5% over its chord.
  least = spacing / 2.0 - track.position_miss
  arc_ratio = 1.0 + (track.max_curvature * spacing).powi(2) / 20.0
  most = spacing / 2.0 * arc_ratio + track.position_miss
  Ride {
    ..smooth,
    rear_miss: chain.unevenness(from - most, to - least).position_miss,
    front_miss: chain.unevenness(from + least, to + most).position_miss,
  }
}

fn Ride.both_bogies_cross_a_miss(self) -> Bool {
  @rear_miss >= least_miss and @front_miss >= least_miss
}

// A path of length h strays by at most h² / 8 times its second derivative. With a curvature of k,
// the body's middle adds about k to that derivative. The body turns at a rate of up to k, which
// changes by up to 2k over one bogie spacing, and both act on the arm. Those terms hold for gentle
// curves, so they're doubled to cover the tightest.
fn Ride.max_stray(self) -> Stray {
  curvature = @track.max_curvature
  bend = curvature * @distance.powi(2) / 8.0
  misses = @track.heading_miss * @distance + (@rear_miss + @front_miss)
  Stray {
    at_middle: 2.0 * (bend + misses),
    per_meter: 2.0 * (bend * (curvature + 2.0 / @bogie_spacing) + misses / @bogie_spacing),
  }
}
