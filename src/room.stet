// How far a train could go on a siding if nothing fouled, and the reason for each stopping limit.
import ./fouling { Conflict, Zone }
import ./geometry { Chain }
import ./layout { Layout, Terminus }
import ./routes { Network }
import ./units { Meters, Span, to_meters }
import ./yard { Yard }

// What keeps a train from going further.
pub type Reason =
  | foul(Conflict)  // what would happen just beyond the limit
  | toe
  | end_of_rails

pub data Reasons { start: Reason, end: Reason }

// Where a train could stand if nothing fouled.
pub data Room { span: Span, reasons: Reasons }

// A train stops short of where the rails end, on its own line or beyond a switch.
pub fn Room.new(yard: Yard, laid: Layout, network: Network, index: Size) -> Room {
  line = laid.lines[index]

  // This looks past the margin, to tell rails that end just there from rails that go on.
  (before, after) = network.rails_beyond(laid, index, F64(yard.end_margin) + 1.0)
  Room {
    span: Span {
      start: setback(line.start, before, yard.end_margin),
      end: line.length() - setback(line.end, after, yard.end_margin),
    },
    reasons: Reasons {
      start: reason_to_stop(line.start, before, yard),
      end: reason_to_stop(line.end, after, yard),
    },
  }
}

fn setback(end: Terminus, rails_beyond: F64, end_margin: Meters) -> Meters {
  if end is :switch(_) { max(end_margin - to_meters(rails_beyond), 0) } else { end_margin }
}

// The toe is the reason only in a yard that has an allow line, and only where the end margin
// wouldn't stop a train there too.
fn reason_to_stop(end: Terminus, rails_beyond: F64, yard: Yard) -> Reason {
  rails_go_on = end is :switch(_) and to_meters(rails_beyond) > yard.end_margin
  if rails_go_on and not yard.permits.is_empty() { :toe } else { :end_of_rails }
}

// Each limit is put down to a foul that sets it, or else to that end of the room. A line that may
// be blocked is never the reason. `chain` is the line that the zones were found on.
pub fn Room.reasons_for(self, limits: Span, zones: [Zone], chain: Chain) -> Reasons {
  Reasons {
    start: foul_before(limits, zones, chain) else @reasons.start,
    end: foul_after(limits, zones, chain) else @reasons.end,
  }
}

fn foul_before(limits: Span, zones: [Zone], chain: Chain) -> Reason? {
  zone = try zones.first_where(
    zone => zone.scope is :protected_lines and limits.start == zone.foul.limit_after()
  )
  :foul(zone.conflict_at(chain, zone.foul.last))
}

// A stretch that's too short for a vehicle may begin inside that vehicle's foul.
fn foul_after(limits: Span, zones: [Zone], chain: Chain) -> Reason? {
  zone = try zones.first_where(
    zone => zone.scope is :protected_lines
      and zone.foul.last >= limits.start
      and limits.end == zone.foul.limit_before(limits.start)
  )
  :foul(zone.conflict_at(chain, max(zone.foul.first, limits.start)))
}
