// Works out all that the report and the plan show.
import ./blocking { Blockable, BlockingPart }
import ./clear_track { ClearTrack }
import ./fleet { Count, Fleet, coupled_length }
import ./fouling { Traffic, Zone }
import ./geometry { Chain }
import ./layout { Layout, Line }
import ./limits { Foul }
import ./room { Reasons, Room }
import ./routes { Network }
import ./spacing { Spacing }
import ./trains { Standing, Train }
import ./units { Meters, Span, to_meters }
import ./yard { Yard }

pub data Survey { yard: Yard, layout: Layout, sidings: List<Siding> }

pub data Siding {
  line: Size,
  locomotives: Count,
  limits: Span?,               // none if there's nowhere for a car to stand
  reasons: Reasons?,           // none if there are no limits
  capacity: Int?,              // none if there's no room for the locomotives
  standings: List<Standing>,   // in the order that the trains are listed
  may_block: List<Blockable>,  // one for each of its allow lines
  clear: ClearTrack,
}

pub fn Siding.blocking_parts(self) -> List<BlockingPart> {
  span = @limits else return []
  if @may_block.is_empty() { return [] }
  blocking.parts_outside(span, @clear.blocking_nothing.map(stretch => stretch.span), @may_block)
}

// Whether the capacity is the most whole cars that fit, with the locomotives, between the very
// limits that are shown.
spec fn Siding.is_measured_for(self, vehicles: Fleet) -> Bool {
  span = @limits else return @capacity is none
  usable = span.end - span.start
  cars = @capacity else return coupled_length(vehicles, @locomotives, 0) > usable
  cars >= 0
    and coupled_length(vehicles, @locomotives, cars) <= usable
    and coupled_length(vehicles, @locomotives, cars + 1) > usable
}

// Whether the listed trains, and no others, stand here in order, each with its verdict. One that
// has the siding to itself is too close to nothing.
spec fn Siding.judges_all(self, listed: [Train], vehicles: Fleet) -> Bool {
  @standings.size == listed.size
    and (if listed.size == 1 { @standings[0].verdict is not :too_close(_) })
    and every index, train in listed { @judges(@standings[index], train, vehicles) }
}

// Whether the train stands at its full length, and fits, or is only too close to another, exactly
// when it's between the limits. One that may stand anywhere is between them if it's short enough.
spec fn Siding.judges(self, standing: Standing, train: Train, vehicles: Fleet) -> Bool {
  whole = coupled_length(vehicles, train.locomotives, train.cars)
  standing.train == train
    and standing.span.end - standing.span.start == whole
    and (if train.at is some(at) { standing.span.start == at })
    and (standing.verdict is :fits(_) | :too_close(_))
      == (@limits is some(span)
        and span.start <= standing.span.start
        and standing.span.end <= span.end)
    and if train.at is none and @limits is some(span) {
      (standing.verdict is :fits(_) | :too_close(_)) == (whole <= span.end - span.start)
    }
}

// Whether the trains that fit keep clear of the rest, and each has to spare what they all leave.
spec fn Siding.is_shared_at(self, clearance: Meters) -> Bool {
  trains.are_apart(@standings, clearance) and every standing in @standings {
    if standing.verdict is :fits(spare) {
      @limits is some(span) and spare == span.end - span.start - trains.fitting_length(@standings)
    }
  }
}

// Whether the limits are on the rails, and keep the margin from each end that has no switch.
spec fn Siding.keeps_margin(self, line: Line, margin: Meters) -> Bool {
  span = @limits else return true
  (if line.start is :switch(_) { span.start >= 0 } else { span.start >= margin })
    and if line.end is :switch(_) {
      span.end <= line.length()
    } else {
      span.end + margin <= line.length()
    }
}

// Whether no vehicle that stands between the limits is in a zone, but for those that are allowed.
spec fn Siding.avoids(self, zones: [Zone]) -> Bool {
  span = @limits else return true
  every zone in zones {
    every at: Meters {
      if zone.allowed is none and span.start <= at and at + zone.foul.vehicle_length <= span.end {
        at < zone.foul.first or at > zone.foul.last
      }
    }
  }
}

// Whether a train that's said to fit has no room for a vehicle in any zone, but for the zones of
// lines that it names.
spec fn Siding.names_what_it_fouls(self, zones: [Zone]) -> Bool {
  every standing in @standings {
    standing.verdict is not :fits(_) or every zone in zones {
      (zone.allowed is some(line) and standing.blocks.has(line)) or every at: Meters {
        if standing.span.start <= at and at + zone.foul.vehicle_length <= standing.span.end {
          at < zone.foul.first or at > zone.foul.last
        }
      }
    }
  }
}

// Whether these are the results for this line, by what the planner listed for it.
spec fn Siding.is_for(self, line: Line, yard: Yard) -> Bool {
  line.role == :siding(@locomotives)
    and @keeps_margin(line, yard.end_margin)
    and @is_measured_for(yard.fleet)
    and @judges_all(yard.trains_on(line.name), yard.fleet)
    and @is_shared_at(yard.clearance)
}

pub fn Survey.new(take yard: Yard) -> Survey {
  // Only a yard whose traffic can't be followed is refused.
  claim succeeds or Traffic.new called
  claim if Traffic.new returned _ { succeeds }

  claim if succeeds { identical(result.yard, old yard) }
  claim fails or every siding in result.sidings {
    siding.line < result.layout.lines.size
      and siding.is_for(result.layout.lines[siding.line], result.yard)
  }

  // A verdict only names tracks that the planner has allowed that siding to block.
  claim fails or every siding in result.sidings {
    every standing in siding.standings {
      every blocked in standing.blocks {
        blocked < result.layout.lines.size
          and siding.line < result.layout.lines.size
          and result.yard.permits.allows(
            result.layout.lines[siding.line].name,
            result.layout.lines[blocked].name,
          )
      }
    }
  }

  // No allow line is left out.
  claim fails or every siding in result.sidings {
    every index, line in result.layout.lines {
      if siding.line < result.layout.lines.size
          and result.yard.permits.allows(result.layout.lines[siding.line].name, line.name) {
        siding.may_block.any(track => track.line == index)
      }
    }
  }

  // No siding is left out.
  claim fails or every index, line in result.layout.lines {
    if line.role is :siding(_) {
      any siding in result.sidings { siding.line == index }
    }
  }

  claim fails or every track in result.yard.tracks {
    any line in result.layout.lines { line.is_laid_from(track) }
  }

  laid = layout.lay_out(yard.tracks)
  traffic = Traffic(laid, yard.fleet)
  network = Network(laid)
  var sidings = List<Siding>()
  for index, line in laid.lines {
    // Without this, only a long search proves that no siding is left out.
    invariant every done in 0..index {
      if laid.lines[done].role is :siding(_) {
        any siding in sidings { siding.line == done }
      }
    }

    if line.role is :siding(locomotives) {
      room = Room(yard, laid, network, index)
      allowed = allowed_lines(yard, laid, line.name)
      sidings.push(survey_siding(yard, laid, traffic, index, room, locomotives, allowed))
    }
  }

  Survey { yard, layout: laid, sidings }
}

fn allowed_lines(yard: Yard, laid: Layout, siding: Str) -> List<Size> {
  claim every index in result {
    index < laid.lines.size and yard.permits.allows(siding, laid.lines[index].name)
  }

  claim every index, line in laid.lines {
    if yard.permits.allows(siding, line.name) { result.has(index) }
  }

  var allowed = List<Size>()
  for index, line in laid.lines {
    if yard.permits.allows(siding, line.name) { allowed.push(index) }
  }

  allowed
}

fn survey_siding(
  yard: Yard,
  laid: Layout,
  traffic: Traffic,
  line: Size,
  room: Room,
  locomotives: Count,
  allowed: [Size],
) -> Siding {
  // The limits hold for both kinds of vehicle, at the clearance that was listed.
  claim result.avoids(traffic.fouling_zones(laid, line, yard.fleet.car, yard.clearance, allowed))
  claim result.avoids(
    traffic.fouling_zones(laid, line, yard.fleet.locomotive, yard.clearance, allowed)
  )

  // So does a train that fits, with the allowed lines too, unless it names them.
  claim result.names_what_it_fouls(
    traffic.fouling_zones(laid, line, yard.fleet.car, yard.clearance, allowed)
  )
  claim result.names_what_it_fouls(
    traffic.fouling_zones(laid, line, yard.fleet.locomotive, yard.clearance, allowed)
  )

  vehicles = yard.fleet
  zones = traffic.fouling_zones(laid, line, vehicles.car, yard.clearance, allowed)
    + traffic.fouling_zones(laid, line, vehicles.locomotive, yard.clearance, allowed)
  listed = yard.trains_on(laid.lines[line].name)
  chain = laid.lines[line].chain
  Siding(line, chain, room, zones, allowed, vehicles, yard.clearance, locomotives, listed)
}

fn Siding.new(
  line: Size,
  chain: Chain,
  room: Room,
  zones: [Zone],
  allowed: [Size],
  vehicles: Fleet,
  clearance: Meters,
  locomotives: Count,
  listed: [Train],
) -> Siding {
  claim result.line == line and result.locomotives == locomotives
  claim result.is_measured_for(vehicles) and result.judges_all(listed, vehicles)
  claim result.is_shared_at(clearance)

  // No foul that was found is left out, unless it's of a line that may be blocked.
  claim result.limits
    == limits.stopping_limits(room.span, fouls_of(zones, none), vehicles.car.length)

  claim if every zone in zones {
    zone.allowed is none or zone.allowed is some(other) and allowed.has(other)
  } {
    result.names_what_it_fouls(zones)
  }

  claim every standing in result.standings {
    every other in standing.blocks { allowed.has(other) }
  }

  // Each train is placed and judged by each allowed line's own fouls.
  claim result.may_block
    == allowed.map(other => Blockable { line: other, fouls: fouls_of(zones, other) })
  claim result.standings == trains.stand_all(listed, result.limits, result.may_block, Spacing {
    chain,
    vehicles,
    clearance,
  })

  // A stretch that's said to block nothing is between the limits, and clear of every foul.
  claim every stretch in result.clear.blocking_nothing {
    result.limits is some(span)
      and span.covers(stretch.span)
      and limits.is_clear(stretch.span, room.span, zones.map(zone => zone.foul))
      and stretch.capacity == vehicles.capacity(stretch.span.length(), locomotives)
  }

  fouls = zones.map(zone => zone.foul)
  found = limits.stopping_limits(room.span, fouls_of(zones, none), vehicles.car.length)
  tracks = allowed.map(other => Blockable { line: other, fouls: fouls_of(zones, other) })
  Siding {
    line,
    locomotives,
    limits: found,
    reasons: found.map(span => room.reasons_for(span, zones, chain)),
    capacity: if found is some(span) {
      vehicles.capacity(span.length(), locomotives)
    } else {
      none
    },
    standings: trains.stand_all(listed, found, tracks, Spacing { chain, vehicles, clearance }),
    may_block: tracks,
    clear: found.map(
      span => ClearTrack(span, room.span, fouls, not allowed.is_empty(), vehicles, locomotives)
    ) else ClearTrack {},
  }
}

fn fouls_of(zones: [Zone], allowed: Size?) -> List<Foul> {
  claim every zone in zones {
    if zone.allowed == allowed { result.has(zone.foul) }
  }

  claim every foul in result {
    zones.any(zone => zone.allowed == allowed and zone.foul == foul)
  }

  zones.filter(zone => zone.allowed == allowed).map(zone => zone.foul)
}

// Whether the planner has something to put right.
pub fn Survey.has_fault(self) -> Bool {
  spec is_joined_up = every line in @layout.lines { line.end is not :gap(_) }
  spec all_fit = every siding in @sidings {
    every standing in siding.standings { standing.verdict is :fits(_) }
  }

  claim result == not (is_joined_up and all_fit)

  @layout.lines.any(line => line.end is :gap(_))
    or @sidings.any(siding => siding.standings.any(standing => not standing.fits()))
}
