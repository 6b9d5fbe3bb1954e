// Whether two trains that stand on the same siding leave the clearance between them.
import ./cuts { Cut }
import ./fleet { Fleet }
import ./fouling { rounding_allowance }
import ./geometry { Chain }
import ./trains { Standing }
import ./units { Meters, Span, to_meters }

pub data Spacing { chain: read Chain, vehicles: Fleet, clearance: Meters }

// This is negative if they overlap.
fn rails_between(one: Span, other: Span) -> Meters {
  max(other.start - one.end, one.start - other.end)
}

pub fn Spacing.is_close_by_rail(self, one: Standing, other: Standing) -> Bool {
  rails_between(one.span, other.span) < @clearance
}

// On a curve, the vehicles' inner corners are closer than the trains are by rail. The nearest two
// needn't be those at the ends: a small vehicle may be coupled to a wide one, and a train that
// hangs over an end may lie across its own siding. One of the two has to be between the limits.
pub fn Spacing.is_close_by_air(self, one: Standing, other: Standing) -> Bool {
  rails = Span { start: 0, end: to_meters(@chain.length()) }
  are_on_rails = rails.covers(one.span) and rails.covers(other.span)
  if are_on_rails and rails_between(one.span, other.span) >= @reach() { return false }
  @are_close(one.cut(@vehicles), other.cut(@vehicles))
}

// Vehicles on the rails are clear if they're this far apart by rail. All of each is within its own
// length of its place on the track, and for up to half a circle of the tightest curve, a chord is
// over half as long as its rails. Beyond that the siding would foul itself, which its limits rule
// out.
fn Spacing.reach(self) -> Meters { (@longest() * 2 + @clearance) * 2 }

fn Spacing.longest(self) -> Meters { max(@vehicles.car.length, @vehicles.locomotive.length) }

// Halves the longer cut until the two are plainly apart, or are one vehicle each.
fn Spacing.are_close(self, one: Cut, other: Cut) -> Bool {
  if @are_plainly_apart(one.span, other.span) { return false }
  (longer, shorter) = if one.count < other.count { (other, one) } else { (one, other) }
  if longer.count == 1 {
    body = one.vehicle(0, @vehicles).outline(@chain)
    other_body = other.vehicle(0, @vehicles).outline(@chain)
    return body.is_closer_than(F64(@clearance) - rounding_allowance, other_body)
  }

  (front, rear) = longer.split(longer.count / 2, @vehicles)
  @are_close(front, shorter) or @are_close(rear, shorter)
}

// No corner is further from a cut's middle than half of its length and half of a vehicle's.
fn Spacing.are_plainly_apart(self, one: Span, other: Span) -> Bool {
  apart = (@chain.pose_at(one.middle()).point - @chain.pose_at(other.middle()).point).length()
  apart >= F64(one.length() + other.length()) / 2.0 + F64(@longest() + @clearance)
}
