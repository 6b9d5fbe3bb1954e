// A yard as the planner lists it, before anything is placed.
import ./fleet { Count, Fleet }
import ./geometry { Pose }
import ./permits { Permits }
import ./trains { Train }
import ./units { Meters }

pub data Yard {
  title: Text,
  clearance: Meters,   // the least air between a parked vehicle and a passing one
  end_margin: Meters,  // how far short of the end of its rails a train stops
  fleet: Fleet,
  tracks: List<Track>,
  trains: Map<Text, List<Train>>,  // by the name of the siding that each stands on
  permits: Permits,
}

pub fn Yard.trains_on(self, siding: Str) -> List<Train> { @trains.get(siding) else [] }

pub data Track { name: Text, role: Role, start: Start, pieces: List<Piece> = [], end: End = :open }

// A siding's capacity allows for this many locomotives.
pub type Role = running | siding(locomotives: Count)

pub type Start = at(Pose) | from(switch_name: Text)
pub type End = open | buffer | join(switch_name: Text)
pub type Piece = straight(Meters) | adjustable | curve(Bend) | switch(Switch)

// Left and right are always as seen when following a track in the order that it's listed.
pub table Side | sign: F64 {
  left         | 1.0
  right        | -1.0
}

// The angle is in radians.
pub data Bend { side: Side, radius: Meters, angle: F64 }

// The branch of a facing switch leads onward, and that of a trailing switch leads back.
pub type Direction = facing | trailing
pub data Switch { name: Text, direction: Direction, branch: Bend }
