// Works out all that the report and the plan show.
import ./fleet { Count }
import ./fouling { Traffic }
import ./layout { Layout }
import ./room { Room }
import ./routes { Network }
import ./siding { Siding }
import ./site { Site }
import ./yard { Yard }

pub data Survey { yard: Yard, layout: Layout, sidings: List<Siding> }

pub fn Survey.new(take yard: Yard) -> Survey {
  // Only a yard whose traffic can't be followed is refused.
  claim succeeds or Traffic.new called
  claim if Traffic.new returned _ { succeeds }

  claim if succeeds { identical(result.yard, old yard) }
  claim fails or every siding in result.sidings {
    siding.line < result.layout.lines.size
      and siding.is_for(result.layout.lines[siding.line], result.yard)
  }

  // A verdict only names tracks that the planner has allowed that siding to block.
  claim fails or every siding in result.sidings {
    every standing in siding.standings {
      every blocked in standing.blocks {
        blocked < result.layout.lines.size
          and siding.line < result.layout.lines.size
          and result.yard.permits.allows(
            result.layout.lines[siding.line].name,
            result.layout.lines[blocked].name,
          )
      }
    }
  }

  // No allow line is left out.
  claim fails or every siding in result.sidings {
    every index, line in result.layout.lines {
      if siding.line < result.layout.lines.size
          and result.yard.permits.allows(result.layout.lines[siding.line].name, line.name) {
        siding.may_block.any(track => track.line == index)
      }
    }
  }

  // No siding is left out.
  claim fails or every index, line in result.layout.lines {
    if line.role is :siding(_) {
      any siding in result.sidings { siding.line == index }
    }
  }

  claim fails or every track in result.yard.tracks {
    any line in result.layout.lines { line.is_laid_from(track) }
  }

  laid = layout.lay_out(yard.tracks)
  traffic = Traffic(laid, yard.fleet)
  network = Network(laid)
  var sidings = List<Siding>()
  for index, line in laid.lines {
    // Without this, only a long search proves that no siding is left out.
    invariant every done in 0..index {
      if laid.lines[done].role is :siding(_) {
        any siding in sidings { siding.line == done }
      }
    }

    if line.role is :siding(locomotives) {
      room = Room(yard, laid, network, index)
      may_block = blockable_lines(yard, laid, line.name)
      sidings.push(survey_siding(yard, laid, traffic, index, room, locomotives, may_block))
    }
  }

  Survey { yard, layout: laid, sidings }
}

fn blockable_lines(yard: Yard, laid: Layout, siding: Str) -> List<Size> {
  claim every index in result {
    index < laid.lines.size and yard.permits.allows(siding, laid.lines[index].name)
  }

  claim every index, line in laid.lines {
    if yard.permits.allows(siding, line.name) { result.has(index) }
  }

  var may_block = List<Size>()
  for index, line in laid.lines {
    if yard.permits.allows(siding, line.name) { may_block.push(index) }
  }

  may_block
}

fn survey_siding(
  yard: Yard,
  laid: Layout,
  traffic: Traffic,
  line: Size,
  room: Room,
  locomotives: Count,
  may_block: [Size],
) -> Siding {
  // The limits hold for both kinds of vehicle, at the clearance that was listed.
  claim result.avoids(traffic.fouling_zones(laid, line, yard.fleet.car, yard.clearance, may_block))
  claim result.avoids(
    traffic.fouling_zones(laid, line, yard.fleet.locomotive, yard.clearance, may_block)
  )

  // So does a train that fits, with the blockable lines too, unless it names them.
  claim result.names_what_it_fouls(
    traffic.fouling_zones(laid, line, yard.fleet.car, yard.clearance, may_block)
  )
  claim result.names_what_it_fouls(
    traffic.fouling_zones(laid, line, yard.fleet.locomotive, yard.clearance, may_block)
  )

  vehicles = yard.fleet
  zones = traffic.fouling_zones(laid, line, vehicles.car, yard.clearance, may_block)
    + traffic.fouling_zones(laid, line, vehicles.locomotive, yard.clearance, may_block)
  chain = laid.lines[line].chain
  site = Site { line, chain, room, vehicles, clearance: yard.clearance, may_block, zones }
  Siding(site, locomotives, yard.trains_on(laid.lines[line].name))
}

// Whether the planner has something to put right.
pub fn Survey.has_fault(self) -> Bool {
  spec is_joined_up = every line in @layout.lines { line.end is not :gap(_) }
  spec all_fit = every siding in @sidings {
    every standing in siding.standings { standing.verdict is :fits(_) }
  }

  claim result == not (is_joined_up and all_fit)

  @layout.lines.any(line => line.end is :gap(_))
    or @sidings.any(siding => siding.standings.any(standing => not standing.fits()))
}
