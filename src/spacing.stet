// Whether two trains that stand between the same siding's limits leave the clearance between them.
import ./fleet { Fleet }
import ./fouling { rounding_allowance }
import ./geometry { Chain }
import ./overhang
import ./rectangle { Rectangle }
import ./trains { Standing }
import ./units { Meters, Span }

pub data Spacing { chain: read Chain, vehicles: Fleet, clearance: Meters }

// This is negative if they overlap.
fn rails_between(one: Span, other: Span) -> Meters {
  max(other.start - one.end, one.start - other.end)
}

pub fn Spacing.is_close_by_rail(self, one: Standing, other: Standing) -> Bool {
  rails_between(one.span, other.span) < @clearance
}

// On a curve, the vehicles' inner corners are closer than the trains are by rail. The nearest two
// needn't be those at the ends, if a small vehicle is coupled to a wide one.
pub fn Spacing.is_close_by_air(self, one: Standing, other: Standing) -> Bool {
  if rails_between(one.span, other.span) >= @reach() { return false }
  theirs = @bodies_toward(other, one.span)
  air = F64(@clearance) - rounding_allowance
  @bodies_toward(one, other.span).any(body => theirs.any(near => body.is_closer_than(air, near)))
}

// Vehicles that are this far apart by rail are clear. All of each is within its own length of its
// place on the track, and for up to half a circle of the tightest curve, a chord is over half as
// long as its rails. Beyond that the siding would foul itself, which its limits rule out.
fn Spacing.reach(self) -> Meters {
  (max(@vehicles.car.length, @vehicles.locomotive.length) * 2 + @clearance) * 2
}

// Returns enough of the train's vehicles to cover the reach, from its end that's nearer to `other`.
fn Spacing.bodies_toward(self, standing: Standing, other: Span) -> List<Rectangle> {
  shortest = min(@vehicles.car.length, @vehicles.locomotive.length)
  count = standing.train.vehicle_count()
  List.filled_by(min(count, @reach().units.ceil_div(shortest.units)), from_end => {
    index = if other.start < standing.span.start { from_end } else { count - 1 - from_end }
    (vehicle, span) = standing.train.vehicle(index, standing.span.start, @vehicles)
    overhang.body_at(@chain, vehicle, F64(span.start + span.end) / 2.0)
  })
}
