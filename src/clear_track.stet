// Finds the stretches of a siding where a train would foul no track, not even one that it may
// block.
import ./blocking
import ./fleet { Count, Fleet }
import ./limits { Foul, clear_stretches, stopping_limits }
import ./units { Span }

// The clear stretches, by where they lie. None is in both lists.
pub data ClearTrack {
  // Those that aren't wholly between the stopping limits, and so add nothing to the capacity.
  uncounted: List<Span> = [],

  // Those that are. They're only listed if the siding may block a track, since otherwise all of the
  // track between its limits is clear.
  blocking_nothing: List<Stretch> = [],
}

// The capacity is none if there's no room for the siding's locomotives.
pub data Stretch { span: Span, capacity: Int? }

// `usable` is the track between the limits, and `fouls` are those of every track.
pub fn ClearTrack.new(
  usable: Span,
  room: Span,
  fouls: [Foul],
  may_block: Bool,
  vehicles: Fleet,
  locomotives: Count,
) -> ClearTrack {
  // A stretch that begins inside a foul is only clear by being too short for that vehicle.
  clear = clear_stretches(room, fouls, vehicles.car.length)
    .filter(span => not fouls.any(foul => foul.includes(span.start)))
  uncounted = clear.filter(span => not usable.covers(span))
  if not may_block { return ClearTrack { uncounted } }

  // The longest stretch is listed even if it begins inside a foul, since it's the one that would be
  // usable without the siding's allow lines.
  longest = stopping_limits(room, fouls, vehicles.car.length) else return ClearTrack { uncounted }
  blocking_nothing = blocking.stretches_between(usable, clear + [longest])
    .map(span => Stretch { span, capacity: vehicles.capacity(span.length(), locomotives) })
  ClearTrack { uncounted, blocking_nothing }
}
