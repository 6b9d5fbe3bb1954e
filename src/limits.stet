// Chooses a siding's stopping limits, given the places where a vehicle would foul another track.
import ./fleet { Dimension }
import ./units { Meters, Span }

// A vehicle of this length fouls if its nearer end is anywhere from `first` to `last`.
pub data Foul { first: Meters, last: Meters, vehicle_length: Dimension } where first <= last

pub fn Foul.includes(self, position: Meters) -> Bool { @first <= position <= @last }

// Whether a vehicle that's wholly inside the span can stand where it fouls.
pub fn Foul.is_within(self, span: Span) -> Bool {
  claim result == any at: Meters {
    span.start <= at and at + @vehicle_length <= span.end and @first <= at <= @last
  }

  span.start <= @last and max(@first, span.start) + @vehicle_length <= span.end
}

// Limits are marked to a tenth of a meter, and are always rounded toward the safe side.
const mark_spacing_mm = 100

pub spec fn is_mark(distance: Meters) -> Bool { distance.units % 100 == 0 }

// Whether a span is inside the room, and begins after each foul or is too short to reach it. One
// that begins inside a foul has to be too short for that vehicle.
pub spec fn is_clear(span: Span, room: Span, fouls: [Foul]) -> Bool {
  room.start <= span.start and span.end <= room.end and every foul in fouls {
    span.start > foul.last or span.end < max(foul.first, span.start) + foul.vehicle_length
  }
}

// Whether a span's ends would be safe as stopping limits.
pub spec fn is_candidate(span: Span, room: Span, fouls: [Foul]) -> Bool {
  is_mark(span.start) and is_mark(span.end) and is_clear(span, room, fouls)
}

pub fn mark_at_or_after(distance: Meters) -> Meters {
  Meters.units(distance.units.ceil_div(mark_spacing_mm) * mark_spacing_mm)
}

pub fn mark_at_or_before(distance: Meters) -> Meters {
  Meters.units(distance.units.floor_div(mark_spacing_mm) * mark_spacing_mm)
}

// These are the limits that a foul sets on each side of it. `start` is the other limit.
pub fn Foul.limit_before(self, start: Meters) -> Meters {
  mark_at_or_before(max(@first, start) + @vehicle_length - 0.001)
}

pub fn Foul.limit_after(self) -> Meters { mark_at_or_after(@last + 0.001) }

// Returns the last mark that a clear span from `start` can reach. It may be before `start`.
fn furthest_end(start: Meters, room: Span, fouls: [Foul]) -> Meters {
  proved require is_mark(start)
  claim result <= room.end and is_mark(result)
  claim every foul in fouls {
    start > foul.last or result < max(foul.first, start) + foul.vehicle_length
  }

  claim every other: Span {
    if is_candidate(other, room, fouls) and is_past_same_fouls(start, other.start, fouls) {
      stands_in_for(Span { start, end: result }, other, fouls)
    }
  }

  last_mark = mark_at_or_before(room.end)
  ahead = fouls.filter(foul => foul.last >= start)
  nearest = ahead.min_by(foul => max(foul.first, start) + foul.vehicle_length) else return last_mark
  min(last_mark, nearest.limit_before(start))
}

// Whether `span` is at least as long as `other`. It has to cover it too, unless `other` is clear
// only by being too short for a vehicle.
pub spec fn stands_in_for(span: Span, other: Span, fouls: [Foul]) -> Bool {
  span.start <= other.start
    and other.end - other.start <= span.end - span.start
    and (other.end <= span.end or any foul in fouls {
      other.start <= foul.last and other.end >= foul.first + foul.vehicle_length
    })
}

spec fn is_past_same_fouls(start: Meters, other: Meters, fouls: [Foul]) -> Bool {
  start <= other and every foul in fouls {
    if other > foul.last { start > foul.last }
  }
}

// A clear stretch can only begin at the first mark in the room, or at the first after a foul.
fn possible_starts(room: Span, fouls: [Foul]) -> List<Meters> {
  claim every start in result { start >= room.start and is_mark(start) }
  claim every other: Meters {
    if is_mark(other) and other >= room.start {
      any start in result { is_past_same_fouls(start, other, fouls) }
    }
  }

  var starts: List<Meters> = [mark_at_or_after(room.start)]
  for foul in fouls {
    if foul.last >= room.start { starts.push(foul.limit_after()) }
  }

  starts
}

// Returns the clear stretches that are at least `shortest` long. One that couldn't hold a car would
// only be clear because nothing fits in it.
pub fn clear_stretches(room: Span, fouls: [Foul], shortest: Dimension) -> List<Span> {
  claim every span in result {
    is_candidate(span, room, fouls) and span.end - span.start >= shortest
  }

  claim every other: Span {
    if is_candidate(other, room, fouls) and other.end - other.start >= shortest {
      any span in result { stands_in_for(span, other, fouls) }
    }
  }

  possible_starts(room, fouls)
    .map(start => Span { start, end: furthest_end(start, room, fouls) })
    .filter(span => span.length() >= shortest)
}

// `is_clear` refuses no span that's safe: in any other, some vehicle can stand where it fouls.
pub proof fn only_a_foul_rules_out_a_span(span: Span, room: Span, fouls: [Foul]) {
  require room.start <= span.start and span.end <= room.end
  claim is_clear(span, room, fouls) or any foul in fouls {
    any at: Meters {
      span.start <= at and at + foul.vehicle_length <= span.end and foul.first <= at <= foul.last
    }
  }
}

// Returns the longest clear stretch, or none if there isn't one.
pub fn stopping_limits(room: Span, fouls: [Foul], shortest: Dimension) -> Span? {
  claim if result is some(limits) {
    is_candidate(limits, room, fouls) and limits.end - limits.start >= shortest
  }

  // No vehicle that stands between the limits is in a place where it fouls.
  claim if result is some(limits) {
    every foul in fouls {
      every at: Meters {
        if limits.start <= at and at + foul.vehicle_length <= limits.end {
          at < foul.first or at > foul.last
        }
      }
    }
  }

  // No other two marks would give more room.
  claim every other: Span {
    if is_candidate(other, room, fouls) and other.end - other.start >= shortest {
      result is some(limits) and limits.end - limits.start >= other.end - other.start
    }
  }

  clear_stretches(room, fouls, shortest).max_by(span => span.length())
}
