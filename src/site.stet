// What the rest of the yard leaves for one siding: its room, and where a vehicle on it would foul.
import ./blocking { Blockable }
import ./fleet { Fleet }
import ./fouling { Scope, Zone }
import ./geometry { Chain }
import ./limits { Foul }
import ./room { Room }
import ./spacing { Spacing }
import ./units { Meters, Span }

pub data Site {
  line: Size,
  chain: read Chain,
  room: Room,
  vehicles: Fleet,
  clearance: Meters,
  may_block: [Size],  // the lines that its allow lines name
  zones: [Zone],      // for both kinds of vehicle
}

pub fn Site.all_fouls(self) -> List<Foul> { @zones.map(zone => zone.foul) }

pub fn Site.fouls_of(self, scope: Scope) -> List<Foul> {
  claim every zone in @zones {
    if zone.scope == scope { result.has(zone.foul) }
  }

  claim every foul in result {
    @zones.any(zone => zone.scope == scope and zone.foul == foul)
  }

  @zones.filter(zone => zone.scope == scope).map(zone => zone.foul)
}

pub fn Site.stopping_limits(self) -> Span? {
  limits.stopping_limits(@room.span, @fouls_of(:protected_lines), @vehicles.car.length)
}

pub fn Site.blockable_tracks(self) -> List<Blockable> {
  claim every zone in @zones {
    if zone.scope is :blockable_line(line) and @may_block.has(line) {
      any track in result { track.line == line and track.fouls.has(zone.foul) }
    }
  }

  @may_block.map(line => Blockable { line, fouls: @fouls_of(:blockable_line(line)) })
}

pub fn Site.spacing(self) -> Spacing {
  Spacing { chain: @chain, vehicles: @vehicles, clearance: @clearance }
}
