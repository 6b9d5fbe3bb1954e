// Where a train's vehicles stand. Judging a train and drawing it both go by this.
import ./fleet { Fleet, Vehicle }
import ./geometry { Chain }
import ./overhang
import ./rectangle { Rectangle }
import ./units { Meters, Span }

// Vehicles that stand coupled together, with any locomotives first. It's a train, or part of one.
pub type Cut { pub readonly count: Int, pub readonly locomotives: Int, pub readonly span: Span }

pub fn Cut.new(locomotives: Int, cars: Int, start: Meters, vehicles: Fleet) -> Cut {
  length = vehicles.locomotive.length * locomotives + vehicles.car.length * cars
  Cut { count: locomotives + cars, locomotives, span: Span { start, end: start + length } }
}

// Returns the first `count` vehicles, and the rest.
pub fn Cut.split(self, count: Int, vehicles: Fleet) -> (Cut, Cut) {
  require 0 <= count <= @count

  locomotives = min(count, @locomotives)
  front = Cut(locomotives, count - locomotives, @span.start, vehicles)
  rear = Cut {
    count: @count - count,
    locomotives: @locomotives - locomotives,
    span: Span { start: front.span.end, end: @span.end },
  }

  (front, rear)
}

pub data PlacedVehicle { vehicle: Vehicle, is_locomotive: Bool, span: Span }

pub fn Cut.vehicle(self, index: Int, vehicles: Fleet) -> PlacedVehicle {
  require 0 <= index < @count

  (_, rest) = @split(index, vehicles)
  is_locomotive = rest.locomotives > 0
  vehicle = if is_locomotive { vehicles.locomotive } else { vehicles.car }
  span = Span { start: rest.span.start, end: rest.span.start + vehicle.length }
  PlacedVehicle { vehicle, is_locomotive, span }
}

// `chain` is the siding that it stands on.
pub fn PlacedVehicle.outline(self, chain: Chain) -> Rectangle {
  overhang.body_at(chain, @vehicle, @span.middle())
}
