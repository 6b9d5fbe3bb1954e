// What a train blocks, on a siding that's allowed to block other tracks.
import ./limits { Foul, mark_at_or_after, mark_at_or_before }
import ./units { Meters, Span }

// A line that a siding may block, and the places on the siding that foul it.
pub data Blockable { line: Size, fouls: List<Foul> }

fn Blockable.is_fouled_within(self, span: Span) -> Bool {
  @fouls.any(
    foul => span.start <= foul.last
      and max(foul.first, span.start) + foul.vehicle_length <= span.end
  )
}

// A train is judged by the marks around it, so one that blocks nothing could have limits there.
fn widened(span: Span) -> Span {
  Span { start: mark_at_or_before(span.start), end: mark_at_or_after(span.end) }
}

// Returns the lines that a train blocks if it stands here, in the order that they're given.
pub fn blocked_lines(occupied: Span, tracks: [Blockable]) -> List<Size> {
  span = widened(occupied)
  tracks.filter(track => track.is_fouled_within(span)).map(track => track.line)
}

// Returns where a train's far end stands: at the furthest mark where it blocks the fewest lines.
pub fn best_end(length: Meters, limits: Span, tracks: [Blockable]) -> Meters {
  // A train that moves on only blocks more once it reaches a foul, so it stops just short of one.
  var ends: List<Meters> = [limits.end]
  for track in tracks {
    for foul in track.fouls {
      end = foul.limit_before(foul.first)
      if limits.covers(Span { start: end - length, end }) { ends.push(end) }
    }
  }

  ends.min_by(end => (blocked_count(length, end, tracks), -end)) else panic("the far limit is one")
}

fn blocked_count(length: Meters, end: Meters, tracks: [Blockable]) -> Int {
  span = widened(Span { start: end - length, end })
  tracks.count(track => track.is_fouled_within(span))
}

// Returns the stretches that are between the limits, from the start. One that's inside another is
// left out.
pub fn stretches_between(limits: Span, stretches: [Span]) -> List<Span> {
  var found = List<Span>()
  for span in stretches.sorted_by(span => (span.start, -span.end)) {
    if limits.covers(span) and not found.any(kept => kept.covers(span)) { found.push(span) }
  }

  found
}
