// The cars and locomotives, and how many of them a length of track holds.
import ./units { Meters }

pub type Dimension = Meters where 1 <= it <= 100
pub type Count = Int where 0 <= it <= 100_000

// A rigid rectangle, carried on two bogies that are equally far from its middle.
pub data Vehicle {
  length: Dimension,  // over the couplers
  width: Dimension,
  bogie_spacing: Dimension,  // between the bogies' centers
}

pub data Fleet { car: Vehicle, locomotive: Vehicle }

pub spec fn coupled_length(fleet: Fleet, locomotives: Int, cars: Int) -> Meters {
  fleet.locomotive.length * locomotives + fleet.car.length * cars
}

// Returns how many cars fit in `usable` with the locomotives, or none if even those don't fit.
pub fn Fleet.capacity(self, usable: Meters, locomotives: Count) -> Int? {
  claim (result is none) == (coupled_length(self, locomotives, 0) > usable)

  // That many cars fit, and one more wouldn't.
  claim if result is some(cars) {
    cars >= 0
      and coupled_length(self, locomotives, cars) <= usable
      and coupled_length(self, locomotives, cars + 1) > usable
  }

  taken = @locomotive.length * locomotives
  if taken > usable { return none }
  (usable - taken).units / @car.length.units
}
