// Checks the stopping limits against the slow model. It drives vehicles over every road, stands
// others on the sidings, and measures between their outlines.
import ../fleet { Vehicle }
import ../samples { yard_of }
import ../siding { Siding }
import ../survey { Survey }
import ../units { Meters, Span, to_meters }
import ../yard { Yard }
import ./rails { Place, Rail, Road, Spot, lay_roads, plot, spot_at }
import ./yards { Shape, any_yard }

// How far the model's air may differ from the program's. The model is good to about 2 mm, and the
// program rounds to the nearest millimeter.
pub const model_error = 0.003

// How much air a place may have to spare, and still count as a foul. The program finds fouls to
// about a centimeter, on the safe side.
pub const search_error = 0.015

// Returns where `is_past` first holds, to a ten-thousandth of the range.
fn bisect(low: F64, high: F64, is_past: fn(F64) -> Bool) -> F64 {
  var before = low, past = high
  for _ in 0..14 {
    middle = (before + past) / 2.0
    if is_past(middle) { past = middle } else { before = middle }
  }

  past
}

// Returns how far each bogie is from the vehicle's middle, by rail.
fn bogie_reach(rails: [Rail], vehicle: Vehicle, middle: F64) -> F64 {
  spacing = F64(vehicle.bogie_spacing)
  bisect(spacing * 0.5, spacing * 0.55, reach => {
    spot_at(rails, middle - reach).to(spot_at(rails, middle + reach)) >= spacing
  })
}

// The corners go counterclockwise.
pub fn outline(rails: [Rail], vehicle: Vehicle, middle: F64) -> [Spot; 4] {
  reach = bogie_reach(rails, vehicle, middle)
  (rear, front) = (spot_at(rails, middle - reach), spot_at(rails, middle + reach))
  unit = (front - rear) / rear.to(front)
  along = unit * (F64(vehicle.length) / 2.0)
  across = Spot { x: -unit.y, y: unit.x } * (F64(vehicle.width) / 2.0)
  center = (rear + front) / 2.0
  [
    center + along + across,
    center - along + across,
    center - along - across,
    center + along - across,
  ]
}

pub fn distance_to_side(spot: Spot, a: Spot, b: Spot) -> F64 {
  share = ((spot.x - a.x) * (b.x - a.x) + (spot.y - a.y) * (b.y - a.y)) / a.to(b).powi(2)
  spot.to(a + (b - a) * share.clamp(0.0, 1.0))
}

fn is_right_of(spot: Spot, a: Spot, b: Spot) -> Bool {
  (b.x - a.x) * (spot.y - a.y) < (b.y - a.y) * (spot.x - a.x)
}

// This is 0 if they overlap.
pub fn air_between(first: [Spot; 4], second: [Spot; 4]) -> F64 {
  var least = F64.infinity(), is_apart = false
  for (sides, corners) in [(first, second), (second, first)] {
    for side in 0..4 {
      (a, b) = (sides[side], sides[(side + 1) % 4])
      if corners.all(corner => is_right_of(corner, a, b)) { is_apart = true }
      for corner in corners { least = min(least, distance_to_side(corner, a, b)) }
    }
  }

  if is_apart { least } else { 0.0 }
}

// A way onward from the end of a road, and how far along it any end and any buffer stop are.
data Way { rails: List<Rail> = [], to_end: F64 = F64.infinity(), to_buffer: F64 = F64.infinity() }

// Follows each rail that begins where the last one ends, for longer than any vehicle.
fn ways_from(roads: [Road], place: Place, wanted: F64 = 30.0) -> List<Way> {
  if wanted <= 0.0 { return [Way {}] }
  var ways = List<Way>()
  for road in roads {
    for laid in road.rails {
      for rail in [laid, laid.reversed()] {
        if not rail.start.meets(place) { continue }
        for rest in ways_from(roads, rail.end, wanted - rail.length) {
          ways.push(Way {
            rails: [rail] + rest.rails,
            to_end: rail.length + rest.to_end,
            to_buffer: rail.length + rest.to_buffer,
          })
        }
      }
    }
  }

  if not ways.is_empty() { return ways }
  is_stopped = roads.any(road => road.track.end is :buffer and road.end().meets(place))
  [
    Way {
      rails: [plot(place, wanted, 0.0)],
      to_end: 0.0,
      to_buffer: if is_stopped { 0.0 } else { F64.infinity() },
    },
  ]
}

// A vehicle whose middle runs from `first` to `last`. Its road starts `offset` along the rails.
pub data Run { road: Size, rails: List<Rail>, offset: F64, vehicle: Vehicle, first: F64, last: F64 }

// Returns a running track as if 100 m more were listed at each of its open ends.
fn lengthened(take road: Road) -> Road {
  if not road.is_listed or road.track.role is not :running { return road }
  if road.track.end is :open { road.rails.push(plot(road.end(), 100.0, 0.0)) }
  if road.track.start is :at(_) {
    road.rails.insert(0, plot(road.rails[0].start.reversed(), 100.0, 0.0).reversed())
  }

  road
}

// A vehicle is on a road while either bogie is.
fn runs_over(roads: [Road], index: Size, vehicle: Vehicle) -> List<Run> {
  road = lengthened(roads[index])
  (length, spacing) = (F64(vehicle.length), F64(vehicle.bogie_spacing))
  var runs = List<Run>()
  for before in ways_from(roads, road.rails[0].start.reversed()) {
    for after in ways_from(roads, road.end()) {
      rails = before.rails.reversed().map(rail => rail.reversed()) + road.rails + after.rails
      start = before.rails.sum(rail => rail.length)
      end = start + road.length()
      enters = bisect(start - spacing, start, at => at + bogie_reach(rails, vehicle, at) >= start)
      leaves = bisect(end, end + spacing, at => at - bogie_reach(rails, vehicle, at) >= end)
      first = max(enters, start - before.to_buffer + length / 2.0)
      last = min(leaves, end + after.to_buffer - length / 2.0)
      if first <= last {
        runs.push(Run { road: index, rails, offset: start, vehicle, first, last })
      }
    }
  }

  runs
}

pub data Model { yard: Yard, roads: List<Road>, runs: List<Run> }

pub fn Model.new(yard: Yard) -> Model {
  roads = lay_roads(yard)
  var runs = List<Run>()
  for index in 0..roads.size {
    runs.append(runs_over(roads, index, yard.fleet.car))
    runs.append(runs_over(roads, index, yard.fleet.locomotive))
  }

  Model { yard, roads, runs }
}

pub fn Model.with_traffic_on(self, is_busy: fn(Size) -> Bool) -> Model {
  Model { ..self, runs: @runs.filter(run => is_busy(run.road)) }
}

// Returns the least air that's found between a parked vehicle and the traffic, and stops at the
// first that's under `needed`. No corner moves twice as far as its vehicle, so where there's air to
// spare, a step of half of that can't pass a foul.
fn Model.least_air(self, road: Size, vehicle: Vehicle, near_end: F64, needed: F64) -> F64 {
  middle = near_end + F64(vehicle.length) / 2.0
  parked = outline(@roads[road].rails, vehicle, middle)
  center = (parked[0] + parked[2]) / 2.0
  var least = F64.infinity()
  for run in @runs {
    lengths = F64(vehicle.length + run.vehicle.length)
    var at = run.first
    loop {
      // A vehicle on the same road is only ahead or behind, unless the road has come back around.
      is_in_line = run.road == road and (at - run.offset - middle).abs() < lengths + needed
      var air = if is_in_line { 2.0 } else { spot_at(run.rails, at).to(center) - lengths * 0.7 }
      if air < 2.0 {
        air = air_between(parked, outline(run.rails, run.vehicle, at))
      }

      least = min(least, air)
      if least < needed { return least }
      if at == run.last { break }
      at = min(at + max((air - needed) / 2.0, 0.01), run.last)
    }
  }

  least
}

// Returns whether a vehicle is clear with its nearer end at each tenth of a meter in the span.
fn Model.clear_marks(self, road: Size, vehicle: Vehicle, span: Span, needed: F64) -> List<Bool> {
  var marks = List<Bool>()
  count = (span.length() - vehicle.length).units.floor_div(100) + 1
  while marks.size < count {
    air = @least_air(road, vehicle, F64(span.start) + F64(marks.size) / 10.0, needed)
    more = (min(air - needed, 10.0) / 4.0 / 0.1).floor().to_int_clamped(0, count - marks.size - 1)
    marks.grow_by(1 + more, air >= needed)
  }

  marks
}

pub fn Model.is_clear(self, road: Size, span: Span, needed: F64) -> Bool {
  [@yard.fleet.car, @yard.fleet.locomotive].all(
    vehicle => @clear_marks(road, vehicle, span, needed).all(is_clear => is_clear)
  )
}

// Returns how far back from this place a train has to stop, whichever way it might roll on.
fn Model.setback(self, place: Place) -> Meters {
  margin = F64(@yard.end_margin)
  var most = 0.0
  for way in ways_from(@roads, place, margin) { most = max(most, margin - way.to_end) }
  to_meters(most)
}

// The part of a road that's far enough from every end of the rails, cut to whole tenths of a meter.
fn Model.room(self, index: Size) -> Span {
  road = @roads[index]
  start = @setback(road.rails[0].start.reversed())
  end = to_meters(road.length()) - @setback(road.end())
  Span {
    start: Meters.units(start.units.ceil_div(100) * 100),
    end: Meters.units(end.units.floor_div(100) * 100),
  }
}

// Returns the length of the longest span in which each vehicle is clear wherever it fits.
fn Model.longest_clear(self, road: Size, needed: F64) -> F64 {
  room = @room(road)
  kinds = [@yard.fleet.car, @yard.fleet.locomotive].map(
    vehicle => (vehicle.length.units / 100, @clear_marks(road, vehicle, room, needed))
  )
  var longest = 0, start = 0
  for end in 0..=room.length().units / 100 {
    for (length, marks) in kinds {
      if end >= length and not marks[end - length] { start = max(start, end - length + 1) }
    }

    longest = max(longest, end - start)
  }

  F64(longest) / 10.0
}

pub fn Model.check(self, siding: Siding) {
  road = siding.line
  room = @room(road)
  clearance = F64(@yard.clearance)
  for span in siding.clear.uncounted {
    expect room.covers(span) and @is_clear(road, span, clearance - model_error)
  }

  limits = siding.limits else return
  expect room.covers(limits) and @is_clear(road, limits, clearance - model_error)
  for (limit, inward) in [(limits.start, 1.0), (limits.end, -1.0)] {
    if limit == room.start or limit == room.end { continue }
    expect [@yard.fleet.car, @yard.fleet.locomotive].any(vehicle => {
      middle = F64(limit) + inward * (F64(vehicle.length) / 2.0 - 0.15)
      @least_air(road, vehicle, middle - F64(vehicle.length) / 2.0, clearance) < clearance
    })
  }
}

test "vehicles are clear all the way between the limits, and foul just beyond them" {
  set_time_limit(120s)
  shape = each(Shape.all)
  yard = any_yard(shape, each(0..24))
  model = Model(yard)
  sidings = Survey(yard).sidings
  expect sidings.size == yard.tracks.count(track => track.role is :siding(_))
  if shape is :converging { expect sidings[0].limits is not none }
  for siding in sidings { model.check(siding) }
}

pub fn Model.check_is_longest(self, siding: Siding) {
  longest = @longest_clear(siding.line, F64(@yard.clearance) + search_error)
  usable = F64(siding.limits.map(limits => limits.length()) else 0)
  if longest >= F64(@yard.fleet.car.length) { expect usable > longest - 0.01 }
}

test "no longer clear stretch is passed over" {
  set_time_limit(120s)
  yard = any_yard(each(Shape.all), each(0..10))
  model = Model(yard)
  for siding in Survey(yard).sidings { model.check_is_longest(siding) }
}

test "a stretch of about one vehicle's length is safe, and is found in full" {
  set_time_limit(120s)
  yard = any_yard(:two_crossings, each(0..150))
  (model, siding) = (Model(yard), Survey(yard).sidings[0])
  model.check(siding)
  model.check_is_longest(siding)
}

// A limit is at the end of the rails, or else its conflict has a vehicle that's just past it, which
// fouls the track that's named.
pub fn Model.check_reasons(self, siding: Siding) {
  limits = siding.limits else return
  reasons = siding.reasons else panic("limits have reasons")
  room = @room(siding.line)
  needed = F64(@yard.clearance) + search_error
  for (limit, inward, reason, furthest) in [
    (limits.start, 1.0, reasons.start, room.start),
    (limits.end, -1.0, reasons.end, room.end),
  ] {
    expect reason is :foul(_) or limit == furthest
    :foul(conflict) = reason else continue
    center = Spot { x: conflict.parked.center.x, y: conflict.parked.center.y }
    named = @with_traffic_on(road => road == conflict.line)
    expect conflict.parked.is_closer_than(needed, conflict.passing)
    expect [@yard.fleet.car, @yard.fleet.locomotive].any(vehicle => any centimeters in 0..=10 {
      middle = F64(limit) + inward * (F64(vehicle.length) / 2.0 - F64(centimeters) / 100.0)
      corners = outline(@roads[siding.line].rails, vehicle, middle)
      near_end = middle - F64(vehicle.length) / 2.0
      center.to((corners[0] + corners[2]) / 2.0) < 0.02
        and named.least_air(siding.line, vehicle, near_end, needed) < needed
    })
  }
}

test "each limit is given its true reason" {
  set_time_limit(120s)
  yard = any_yard(each(Shape.all), each(0..24))
  model = Model(yard)
  for siding in Survey(yard).sidings { model.check_reasons(siding) }
}

test "each limit is given its true reason, wherever the rails end" {
  yard = yard_of("""
    track Across at 10 -50 heading 90
      straight 100
    siding Short at 0 0 heading 0 locomotives 0
      straight {Meters(26) + Meters(0.1) * each(0..130)}
    """)
  Model(yard).check_reasons(Survey(yard).sidings[0])
}

test "a siding that may only be clear for one kind of vehicle has true limits and reasons" {
  set_time_limit(120s)
  yard = any_yard(:alongside, each(24..120))
  (model, siding) = (Model(yard), Survey(yard).sidings[0])
  model.check_reasons(siding)
  model.check(siding)
  model.check_is_longest(siding)
}

test "a long end margin is kept from every end that a train could roll to, and takes no more" {
  set_time_limit(120s)
  var yard = any_yard(each(Shape.all), each(0..6))
  yard.end_margin = each(30, 60)
  model = Model(yard)
  for siding in Survey(yard).sidings {
    model.check(siding)
    model.check_is_longest(siding)
    model.check_reasons(siding)
  }
}
