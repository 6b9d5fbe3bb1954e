// Checks yards that have allow lines against the slow model.
import random
import ../blocking { BlockingPart }
import ../permits { Permits }
import ../siding { Siding }
import ../survey { Survey }
import ../trains { Standing, Train }
import ../units { Meters, Span }
import ../yard { Yard }
import ./clearance { Model, air_between, model_error, outline, search_error }
import ./rails { Spot }
import ./yards { Shape, any_yard }

// Most pairs of tracks get an allow line, one way or the other. Every siding gets a train that's
// about as long as will fit, or shorter, and some of those are given a place.
pub fn any_permitting_yard(shape: Shape, seed: Int) -> Yard {
  var yard = any_yard(shape, seed), rng = random.new(seed * 100 + Int(shape))
  for siding in yard.tracks.filter(track => track.role is :siding(_)) {
    for track in yard.tracks {
      if rng.chance(0.7) {
        yard.permits.grant(siding.name, track.name) catch _ {}
      }
    }
  }

  surveyed = Survey(yard)
  for siding in surveyed.sidings {
    limits = siding.limits else continue
    most = limits.length().units / yard.fleet.car.length.units
    cars = if rng.chance(0.3) { most } else { 1 + rng.below(most) }
    spare = limits.length() - yard.fleet.car.length * cars
    place = limits.start + Meters.units(rng.below(spare.units + 1))
    at = if rng.chance(0.5) { some(place) } else { none }
    name = surveyed.layout.lines[siding.line].name
    yard.trains[name] = [Train { name: "Ore", locomotives: 0, cars, at }]
  }

  yard
}

// A branch that its track fails to reach has its switch's name here, which is no track's.
fn may_block(model: Model, siding: Siding, road: Size) -> Bool {
  model.yard.permits.allows(model.roads[siding.line].track.name, model.roads[road].track.name)
}

test "limits are true, longest and rightly explained, as if nothing passed on allowed tracks" {
  set_time_limit(120s)
  yard = any_permitting_yard(each(Shape.all), each(0..8))
  model = Model(yard)
  for siding in Survey(yard).sidings {
    quieter = model.with_traffic_on(road => not may_block(model, siding, road))
    quieter.check(siding)
    quieter.check_is_longest(siding)
    quieter.check_reasons(siding)
  }
}

test "a train that fits is clear of every track but those that it names, which it may block, and does" {
  set_time_limit(120s)
  yard = any_permitting_yard(each(Shape.all), each(0..12))
  model = Model(yard)
  clearance = F64(yard.clearance)
  for siding in Survey(yard).sidings {
    standing = siding.standings.first() else continue
    expect standing.fits() and standing.blocks.is_sorted()
    span = Span {
      start: Meters.units(standing.span.start.units / 100 * 100),
      end: Meters.units((standing.span.end.units + 99) / 100 * 100),
    }

    unnamed = model.with_traffic_on(road => not standing.blocks.has(road))
    expect unnamed.is_clear(siding.line, span, clearance - model_error)
    for named in standing.blocks {
      expect may_block(model, siding, named)
      expect not model
        .with_traffic_on(road => road == named)
        .is_clear(siding.line, span, clearance + search_error)
    }
  }
}

fn outlines(model: Model, siding: Siding) -> List<[Spot; 4]> {
  standing = siding.standings.first() else return []
  car = model.yard.fleet.car
  List.filled_by(standing.train.cars, index => {
    middle = F64(standing.span.start) + (F64(index) + 0.5) * F64(car.length)
    outline(model.roads[siding.line].rails, car, middle)
  })
}

test "two trains that fit leave the clearance between them" {
  set_time_limit(120s)
  yard = any_permitting_yard(each(Shape.ladder, Shape.tangle), each(0..40))
  model = Model(yard)
  bodies = Survey(yard).sidings.map(siding => outlines(model, siding))
  for index, train in bodies {
    others = bodies[..index].flat_map(cars => cars)
    expect train.all(
      car => others.all(other => air_between(car, other) >= F64(yard.clearance) - model_error)
    )
  }
}

test "what blocks nothing is what's drawn without the allow lines, and other sidings don't change" {
  set_time_limit(120s)
  yard = any_permitting_yard(each(Shape.all), each(0..24))
  before = Survey(Yard { ..yard, permits: Permits() }).sidings
  for index, siding in Survey(yard).sidings {
    if siding.may_block.is_empty() { expect siding == before[index] }
    limits = siding.limits else continue
    listed = siding.clear.blocking_nothing.map(stretch => stretch.span)
    var drawn = copy before[index].clear.uncounted
    if before[index].limits is some(usable) { drawn.push(usable) }
    drawn.retain(span => limits.covers(span))
    expect drawn.all(span => siding.may_block.is_empty() or listed.any(other => other.covers(span)))
    expect listed.all(span => drawn.has(span))
  }
}

test "no mark lets a train block fewer tracks, and none further along as few" {
  set_time_limit(120s)
  yard = any_permitting_yard(each(Shape.all), each(0..12))
  for siding in Survey(yard).sidings {
    standing = siding.standings.first() else continue
    limits = siding.limits else continue
    if standing.train.at is not none { continue }
    expect standing.span.end.units % 100 == 0
    var at = limits.end - standing.span.length()
    while at >= limits.start {
      moved = trains.stand(Train { ..standing.train, at }, yard.fleet, limits, siding.may_block)
      expect (standing.blocks.size, at) <= (moved.blocks.size, standing.span.start)
      at -= 0.1
    }
  }
}

test "the rest of the track between the limits is in parts that name what's blocked there" {
  set_time_limit(120s)
  yard = any_permitting_yard(each(Shape.all), each(0..8))
  model = Model(yard)
  clearance = F64(yard.clearance)
  reach = max(yard.fleet.car.length, yard.fleet.locomotive.length)
  for siding in Survey(yard).sidings.filter(siding => not siding.may_block.is_empty()) {
    limits = siding.limits else continue
    parts = siding.blocking_parts()
    var at = limits.start
    while at < limits.end {
      step = Span { start: at, end: at + 0.1 }
      is_free = siding.clear.blocking_nothing.any(stretch => stretch.span.covers(step))
      expect parts.count(part => part.span.covers(step)) == if is_free { 0 } else { 1 }
      at = step.end
    }

    for BlockingPart { span, lines } in parts {
      expect limits.covers(span) and not lines.is_empty()
      expect model
        .with_traffic_on(road => not lines.has(road))
        .is_clear(siding.line, span, clearance - model_error)
      around = Span {
        start: max(span.start - reach, limits.start),
        end: min(span.end + reach, limits.end),
      }

      for named in lines {
        expect not model
          .with_traffic_on(road => road == named)
          .is_clear(siding.line, around, clearance + search_error)
      }
    }
  }
}
