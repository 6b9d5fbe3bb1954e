// Finds the stretches of a siding where a train fouls no track, not even one that it may block.
import ./blocking
import ./fleet { Count }
import ./limits { clear_stretches, stopping_limits }
import ./site { Site }
import ./units { Span }

// The clear stretches, by where they lie. None is in both lists.
pub data ClearTrack {
  // Those that aren't wholly between the stopping limits, and so add nothing to the capacity.
  uncounted: List<Span> = [],

  // Those that are. They're only listed if the siding may block a track, since otherwise all of the
  // track between its limits is clear.
  blocking_nothing: List<Stretch> = [],
}

// The capacity is none if there's no room for the siding's locomotives.
pub data Stretch { span: Span, capacity: Int? }

pub fn ClearTrack.new(site: Site, limits: Span?, locomotives: Count) -> ClearTrack {
  usable = limits else return ClearTrack {}
  (room, fouls, shortest) = (site.room.span, site.all_fouls(), site.vehicles.car.length)

  // A stretch that begins inside a foul is only clear by being too short for that vehicle.
  clear = clear_stretches(room, fouls, shortest)
    .filter(span => not fouls.any(foul => foul.includes(span.start)))
  uncounted = clear.filter(span => not usable.covers(span))
  if site.may_block.is_empty() { return ClearTrack { uncounted } }

  // The longest stretch is listed even if it begins inside a foul, since it's the one that would be
  // usable without the siding's allow lines.
  longest = stopping_limits(room, fouls, shortest) else return ClearTrack { uncounted }
  blocking_nothing = blocking.stretches_between(usable, clear + [longest])
    .map(span => Stretch { span, capacity: site.vehicles.capacity(span.length(), locomotives) })
  ClearTrack { uncounted, blocking_nothing }
}
