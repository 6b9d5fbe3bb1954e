// The ground that a vehicle covers. Only its bogies follow the track, so on a curve its middle cuts
// inside and its ends swing out. A vehicle's position is the distance along the track to its
// middle.
import vectors { vec2 }
import ./fleet { Vehicle }
import ./geometry { Chain, Point }
import ./rectangle { Rectangle }

// Each round cuts the error by a factor of 7 or more, since no radius is less than a bogie spacing.
const max_rounds = 10

// The search for fouls ends with ranges shorter than this, so their bounds have to be tight.
const short_range = 0.025
const tiny_steps = 100

pub fn body_at(chain: Chain, vehicle: Vehicle, position: F64) -> Rectangle {
  // The bogies are a fixed distance apart in a straight line, so they're further apart by rail.
  spacing = F64(vehicle.bogie_spacing)
  var reach = spacing / 2.0, rounds = 0
  loop {
    rear = chain.pose_at(position - reach).point
    front = chain.pose_at(position + reach).point
    chord = (front - rear).length()

    // A bogie that's right on a miss may change sides each round. Always stopping on the nearer
    // side has it cross only once as the vehicle moves.
    last_round = if chord < spacing { max_rounds } else { max_rounds + 1 }
    if chord.is_near(spacing, 1e-6) or rounds >= last_round {
      half_size = vec2(F64(vehicle.length), F64(vehicle.width)) / 2.0
      return Rectangle { center: (rear + front) / 2.0, axis: (front - rear) / chord, half_size }
    }

    reach += (spacing - chord) / 2.0
    rounds += 1
  }
}

// Returns the position of a vehicle that has one bogie at `bogie`. The other is ahead of it if
// `direction` is 1, and behind it if that's -1.
pub fn position_from_bogie(chain: Chain, vehicle: Vehicle, bogie: F64, direction: F64) -> F64 {
  spacing = F64(vehicle.bogie_spacing)
  fixed = chain.pose_at(bogie).point
  var by_rail = spacing
  for _ in 0..max_rounds {
    by_rail += spacing - (chain.pose_at(bogie + direction * by_rail).point - fixed).length()
  }

  bogie + direction * by_rail / 2.0
}

// Returns a rectangle that holds the vehicle at every position from `from` to `to`. It's exact on a
// straight, and on a curve it tightens as the two come together.
pub fn swept_bounds(chain: Chain, vehicle: Vehicle, from: F64, to: F64) -> Rectangle {
  first = body_at(chain, vehicle, from)
  last = body_at(chain, vehicle, to)
  axis = (first.axis + last.axis).normalize() else first.axis
  stray = max_stray(chain, vehicle, from, to)

  // A bogie's jump over a miss doesn't shrink with the range, so there the vehicle is followed in
  // tiny steps. Apart from the jump, no corner moves twice as far as the vehicle does. If both
  // bogies jump, no step may fall between the two, so the wider bounds have to do.
  step = (to - from) / F64(tiny_steps)
  if to - from < short_range
      and stray > 2.0 * step
      and jumps(chain, vehicle, from, to).any(jump => jump < 1e-6) {
    var corners = List<Point>()
    for index in 0..=tiny_steps {
      corners.extend(body_at(chain, vehicle, from + step * F64(index)).corners())
    }

    return Rectangle.around(corners, axis).grown(2.0 * step)
  }

  [a, b, c, d] = first.corners()
  [e, f, g, h] = last.corners()
  Rectangle.around([a, b, c, d, e, f, g, h], axis).grown(stray)
}

// Returns how far a corner can stray from the straight line between its first and last places.
//
// A path of length h strays by at most h² / 8 times its second derivative. With a curvature of k,
// the body's middle adds about k to that derivative. The body turns at a rate of up to k, which
// changes by up to 2k over one bogie spacing, and both act on the arm from the middle to a corner.
// Those terms hold for gentle curves, so they're doubled to cover the tightest.
fn max_stray(chain: Chain, vehicle: Vehicle, from: F64, to: F64) -> F64 {
  spacing = F64(vehicle.bogie_spacing)
  arm = F64(vehicle.length).hypot(F64(vehicle.width)) / 2.0
  track = chain.unevenness(from - spacing, to + spacing)
  curvature = track.max_curvature
  second_derivative = curvature + arm * curvature * (curvature + 2.0 / spacing)
  misses = track.kink * (to - from) + jumps(chain, vehicle, from, to).sum()
  2.0 * (second_derivative * (to - from).powi(2) / 8.0 + misses * (1.0 + arm / spacing))
}

// Returns the misses in position that each bogie crosses. One that's between them moves nothing.
fn jumps(chain: Chain, vehicle: Vehicle, from: F64, to: F64) -> [F64; 2] {
  spacing = F64(vehicle.bogie_spacing)
  track = chain.unevenness(from - spacing, to + spacing)
  if track.step == 0.0 or from == to { return [0.0, 0.0] }

  // Each bogie is about this far from the middle, by rail. The arc is up to 5% over its chord.
  least = spacing / 2.0 - track.step
  most = spacing / 2.0 * (1.0 + (track.max_curvature * spacing).powi(2) / 20.0) + track.step
  [chain.unevenness(from - most, to - least).step, chain.unevenness(from + least, to + most).step]
}
