// Checks yards whose trains share sidings against the slow model.
import random
import ../plan/sheet
import ../plan/viewer { panels }
import ../report
import ../samples { yard_of }
import ../siding { Siding }
import ../survey { Survey }
import ../trains { Train }
import ../units { Meters, Span, to_meters }
import ../yard { Yard }
import ./clearance { air_between, model_error, outline }
import ./permits { any_permitting_yard }
import ./rails { Road, Spot, lay_roads }
import ./yards { Shape }

fn span_of(train: Train, yard: Yard) -> Span {
  start = train.at else panic("each of these trains has a place")
  length = yard.fleet.locomotive.length * train.locomotives + yard.fleet.car.length * train.cars
  Span { start, end: start + length }
}

// Short trains stand all along each siding's rails, and are listed in any order. Most are about the
// clearance apart, and a few overlap.
fn any_sharing_yard(shape: Shape, seed: Int) -> Yard {
  var yard = any_permitting_yard(shape, seed), rng = random.new(seed * 100 + Int(shape))
  for road in lay_roads(yard).filter(road => road.track.role is :siding(_)) {
    var listed = List<Train>(), at = Meters(0)
    while listed.size < 2 or F64(at) < road.length() {
      locomotives = rng.below(2)
      cars = 1 - locomotives + rng.below(2)
      train = Train { name: "{road.track.name}/{listed.size}", locomotives, cars, at }
      gap = if rng.chance(0.1) { -rng.below(7000) } else { rng.below(2000) - 100 }
      at = span_of(train, yard).end + yard.clearance + Meters.units(gap)
      listed.push(train)
    }

    rng.shuffle(edit listed)
    yard.trains[road.track.name] = listed
  }

  yard
}

data Parked { name: Text, span: Span, bodies: List<[Spot; 4]> }

fn park(train: Train, road: Road, yard: Yard) -> Parked {
  span = span_of(train, yard)
  consist =
    List.filled(train.locomotives, yard.fleet.locomotive) + List.filled(train.cars, yard.fleet.car)
  var bodies = List<[Spot; 4]>(), front = F64(span.start)
  for vehicle in consist {
    bodies.push(outline(road.rails, vehicle, front + F64(vehicle.length) / 2.0))
    front += F64(vehicle.length)
  }

  Parked { name: train.name, span, bodies }
}

// Returns the least room between the trains, along the rails or between any two vehicles.
fn room_between(one: Parked, other: Parked) -> F64 {
  var least = F64(max(one.span.start, other.span.start) - min(one.span.end, other.span.end))
  for body in one.bodies {
    for near in other.bodies { least = min(least, air_between(body, near)) }
  }

  least
}

fn check_verdicts(yard: Yard) {
  roads = lay_roads(yard)
  clearance = F64(yard.clearance)
  for siding in Survey(yard).sidings {
    limits = siding.limits else continue
    road = roads[siding.line]
    parked = yard.trains[road.track.name].map(train => park(train, road, yard))
    taken = siding.standings
      .filter(standing => standing.fits())
      .sum(standing => span_of(standing.train, yard).length())
    for index, one in parked {
      verdict = siding.standings[index].verdict
      others = parked.filter(other => other.name != one.name)
      is_inside = limits.start <= one.span.start and one.span.end <= limits.end
      expect (verdict is :fits(_) | :too_close(_)) == is_inside
      if verdict is :fits(spare) {
        expect spare >= 0 and spare == limits.length() - taken
        expect others.all(other => room_between(one, other) >= clearance - model_error)
      }

      if verdict is :too_close(name) {
        expect others.any(
          other => other.name == name and room_between(one, other) < clearance + model_error
        )
      }
    }
  }
}

test "a train between the limits fits just when it leaves the clearance to every other" {
  set_time_limit(120s)
  check_verdicts(any_sharing_yard(each(Shape.all), each(0..16)))
}

// The hook's buffer stop points at its own straight, 160 m from the start. No traffic gets there,
// so the limits don't keep a train away.
test "a train that hangs over an end is too close to any that it comes near, however far by rail" {
  yard = yard_of("""
    siding Hook at 0 0 heading 0 locomotives 0
      straight 200
      curve left radius 40 angle 270
      straight 35
      buffer
    train Under on Hook locomotives 1 cars 4 at {each(20.0, 91.8, 91.9, 130.0, 162.1, 162.2)}
    train Over on Hook locomotives 1 cars {each(0, 1, 9)} at {each(393.3, 393.4, 410.0, 430.6, 430.7)}
    """)
  check_verdicts(yard)
}

test "sharing changes no limit, nor what a train blocks, nor why it wouldn't fit alone" {
  set_time_limit(120s)
  yard = any_sharing_yard(each(Shape.all), each(0..6))
  empty = Survey(Yard { ..yard, trains: Map() }).sidings
  for index, siding in Survey(yard).sidings {
    expect Siding { ..siding, standings: [] } == empty[index]
    for standing in siding.standings {
      alone = trains.stand(standing.train, yard.fleet, siding.limits, siding.may_block)
      expect standing.blocks == if standing.fits() { alone.blocks } else { [] }
      if not alone.fits() { expect standing == alone }
    }
  }
}

test "every train is drawn, and has one verdict that's the same in the report and on the plan" {
  set_time_limit(120s)
  yard = any_sharing_yard(each(Shape.all), each(0..3))
  surveyed = Survey(yard)
  bands = panels(sheet.draw(surveyed))

  // Only a train's name has a slash in it.
  var names = List<Text>(), reported = List<Text>()
  for row in report.write(surveyed).lines().filter(line => line.contains("/")) {
    [name, _, consist, place, verdict] = row.split_text("  ")
        .map(cell => cell.trim())
        .filter(cell => not cell.is_empty())
      else panic("a train's row has five cells")
    names.push(name)
    reported.push("{place}: Train {name} ({consist}) {verdict}")
  }

  listed = yard.tracks.flat_map(track => yard.trains_on(track.name))
  expect names == listed.map(train => train.name)
  written = bands.flat_map(band => band.marks.filter(mark => mark.class is "good" | "bad"))
  expect written.map(mark => mark.words).join(" ") == reported.join(" ")

  // A vehicle that's wholly beyond the end of the rails isn't drawn.
  var on_rails = 0
  for road in lay_roads(yard) {
    for train in yard.trains_on(road.track.name) {
      for count in 0..train.locomotives + train.cars {
        locomotives = min(count, train.locomotives)
        before = Train { ..train, locomotives, cars: count - locomotives }
        if span_of(before, yard).end < to_meters(road.length()) { on_rails += 1 }
      }
    }
  }

  expect bands[1].marks.count(mark => mark.class is "car" | "locomotive" | "outside") == on_rails
}
