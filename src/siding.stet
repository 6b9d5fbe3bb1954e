// The results for one siding, and the rules that they keep.
import ./blocking { Blockable, BlockingPart }
import ./clear_track { ClearTrack }
import ./fleet { Count, Fleet, coupled_length }
import ./fouling { Zone }
import ./layout { Line }
import ./limits
import ./room { Reasons }
import ./site { Site }
import ./spacing { Spacing }
import ./trains { Standing, Train }
import ./units { Meters, Span }
import ./yard { Yard }

pub data Siding {
  line: Size,
  locomotives: Count,
  limits: Span?,               // none if there's nowhere for a car to stand
  reasons: Reasons?,           // none if there are no limits
  capacity: Int?,              // none if there's no room for the locomotives
  standings: List<Standing>,   // in the order that the trains are listed
  may_block: List<Blockable>,  // one for each of its allow lines
  clear: ClearTrack,
}

pub fn Siding.blocking_parts(self) -> List<BlockingPart> {
  span = @limits else return []
  if @may_block.is_empty() { return [] }
  blocking.parts_outside(span, @clear.blocking_nothing.map(stretch => stretch.span), @may_block)
}

// Whether the capacity is the most whole cars that fit, with the locomotives, between the very
// limits that are shown.
spec fn Siding.is_measured_for(self, vehicles: Fleet) -> Bool {
  span = @limits else return @capacity is none
  usable = span.end - span.start
  cars = @capacity else return coupled_length(vehicles, @locomotives, 0) > usable
  cars >= 0
    and coupled_length(vehicles, @locomotives, cars) <= usable
    and coupled_length(vehicles, @locomotives, cars + 1) > usable
}

// Whether the listed trains, and no others, stand here in order, each with its verdict. One that
// has the siding to itself is too close to nothing.
spec fn Siding.judges_all(self, listed: [Train], vehicles: Fleet) -> Bool {
  @standings.size == listed.size
    and (if listed.size == 1 { @standings[0].verdict is not :too_close(_) })
    and every index, train in listed { @judges(@standings[index], train, vehicles) }
}

// Whether the train stands at its full length, and fits, or is only too close to another, exactly
// when it's between the limits. One that may stand anywhere is between them if it's short enough.
spec fn Siding.judges(self, standing: Standing, train: Train, vehicles: Fleet) -> Bool {
  whole = coupled_length(vehicles, train.locomotives, train.cars)
  standing.train == train
    and standing.span.end - standing.span.start == whole
    and (if train.at is some(at) { standing.span.start == at })
    and (standing.verdict is :fits(_) | :too_close(_))
      == (@limits is some(span)
        and span.start <= standing.span.start
        and standing.span.end <= span.end)
    and if train.at is none and @limits is some(span) {
      (standing.verdict is :fits(_) | :too_close(_)) == (whole <= span.end - span.start)
    }
}

// Whether the trains that fit keep clear of the rest, and each has to spare what they all leave.
spec fn Siding.is_shared_at(self, clearance: Meters) -> Bool {
  trains.are_apart(@standings, clearance) and every standing in @standings {
    if standing.verdict is :fits(spare) {
      @limits is some(span) and spare == span.end - span.start - trains.fitting_length(@standings)
    }
  }
}

// Whether the limits are on the rails, and keep the margin from each end that has no switch.
spec fn Siding.keeps_margin(self, line: Line, margin: Meters) -> Bool {
  span = @limits else return true
  (if line.start is :switch(_) { span.start >= 0 } else { span.start >= margin })
    and if line.end is :switch(_) {
      span.end <= line.length()
    } else {
      span.end + margin <= line.length()
    }
}

// Whether no vehicle that stands between the limits is in a zone of the protected lines.
pub spec fn Siding.avoids(self, zones: [Zone]) -> Bool {
  span = @limits else return true
  every zone in zones {
    every at: Meters {
      if zone.scope is :protected_lines
          and span.start <= at
          and at + zone.foul.vehicle_length <= span.end {
        at < zone.foul.first or at > zone.foul.last
      }
    }
  }
}

// Whether a train that's said to fit has no room for a vehicle in any zone, but for the zones of
// lines that it names.
pub spec fn Siding.names_what_it_fouls(self, zones: [Zone]) -> Bool {
  every standing in @standings {
    standing.verdict is not :fits(_) or every zone in zones {
      (zone.scope is :blockable_line(line) and standing.blocks.has(line)) or every at: Meters {
        if standing.span.start <= at and at + zone.foul.vehicle_length <= standing.span.end {
          at < zone.foul.first or at > zone.foul.last
        }
      }
    }
  }
}

// Whether these are the results for this line, by what the planner listed for it.
pub spec fn Siding.is_for(self, line: Line, yard: Yard) -> Bool {
  line.role == :siding(@locomotives)
    and @keeps_margin(line, yard.end_margin)
    and @is_measured_for(yard.fleet)
    and @judges_all(yard.trains_on(line.name), yard.fleet)
    and @is_shared_at(yard.clearance)
}

pub fn Siding.new(site: Site, locomotives: Count, listed: [Train]) -> Siding {
  claim result.line == site.line and result.locomotives == locomotives
  claim result.is_measured_for(site.vehicles) and result.judges_all(listed, site.vehicles)
  claim result.is_shared_at(site.clearance)

  // No foul that was found is left out, unless it's of a line that may be blocked.
  claim result.limits == limits.stopping_limits(
    site.room.span,
    site.fouls_of(:protected_lines),
    site.vehicles.car.length,
  )

  claim if every zone in site.zones {
    if zone.scope is :blockable_line(line) { site.may_block.has(line) }
  } {
    result.names_what_it_fouls(site.zones)
  }

  claim every standing in result.standings {
    every other in standing.blocks { site.may_block.has(other) }
  }

  // Each train is placed and judged by each blockable line's own fouls.
  claim result.may_block
    == site.may_block.map(line => Blockable { line, fouls: site.fouls_of(:blockable_line(line)) })
  claim result.standings == trains.stand_all(listed, result.limits, result.may_block, Spacing {
    chain: site.chain,
    vehicles: site.vehicles,
    clearance: site.clearance,
  })

  // A stretch that's said to block nothing is between the limits, and clear of every foul.
  claim every stretch in result.clear.blocking_nothing {
    result.limits is some(span)
      and span.covers(stretch.span)
      and limits.is_clear(stretch.span, site.room.span, site.zones.map(zone => zone.foul))
      and stretch.capacity == site.vehicles.capacity(stretch.span.length(), locomotives)
  }

  usable = site.stopping_limits()
  may_block = site.blockable_tracks()
  Siding {
    line: site.line,
    locomotives,
    limits: usable,
    reasons: usable.map(span => site.room.reasons_for(span, site.zones, site.chain)),
    capacity: if usable is some(span) {
      site.vehicles.capacity(span.length(), locomotives)
    } else {
      none
    },
    standings: trains.stand_all(listed, usable, may_block, site.spacing()),
    may_block,
    clear: ClearTrack(site, usable, locomotives),
  }
}
