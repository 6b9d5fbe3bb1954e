// What a train blocks, on a siding that's allowed to block other tracks.
import ./limits { Foul, mark_at_or_after, mark_at_or_before }
import ./units { Meters, Span }

// A line that a siding may block, and the places on the siding that foul it.
pub data Blockable { line: Size, fouls: List<Foul> }

fn Blockable.is_fouled_within(self, span: Span) -> Bool { @fouls.any(foul => foul.is_within(span)) }

// A train is judged by the marks around it, so one that blocks nothing could have limits there.
fn widened(span: Span) -> Span {
  Span { start: mark_at_or_before(span.start), end: mark_at_or_after(span.end) }
}

// Returns the lines that a train blocks if it stands here, in the order that they're given.
pub fn blocked_lines(occupied: Span, tracks: [Blockable]) -> List<Size> {
  span = widened(occupied)
  tracks.filter(track => track.is_fouled_within(span)).map(track => track.line)
}

// Returns where a train's far end stands: at the furthest mark where it blocks the fewest lines.
pub fn best_end(length: Meters, limits: Span, tracks: [Blockable]) -> Meters {
  // A train that moves on only blocks more once it reaches a foul, so it stops just short of one.
  var ends: List<Meters> = [limits.end]
  for track in tracks {
    for foul in track.fouls {
      end = foul.limit_before(foul.first)
      if limits.covers(Span { start: end - length, end }) { ends.push(end) }
    }
  }

  ends.min_by(end => (blocked_count(length, end, tracks), -end)) else panic("the far limit is one")
}

fn blocked_count(length: Meters, end: Meters, tracks: [Blockable]) -> Int {
  span = widened(Span { start: end - length, end })
  tracks.count(track => track.is_fouled_within(span))
}

// Returns the stretches that are between the limits, from the start. One that's inside another is
// left out.
pub fn stretches_between(limits: Span, stretches: [Span]) -> List<Span> {
  var found = List<Span>()
  for span in stretches.sorted_by(span => (span.start, -span.end)) {
    if limits.covers(span) and not found.any(kept => kept.covers(span)) { found.push(span) }
  }

  found
}

// Track between the limits that's outside every stretch, and the lines that are blocked there.
pub data BlockingPart { span: Span, lines: List<Size> }

// The stretches have to be as `stretches_between` returns them.
pub fn parts_outside(limits: Span, stretches: [Span], tracks: [Blockable]) -> List<BlockingPart> {
  starts = [limits.start] + stretches.map(span => span.end)
  ends = stretches.map(span => span.start) + [limits.end]
  var parts = List<BlockingPart>()
  for index, start in starts {
    span = Span { start, end: ends[index] }
    if span.length() <= 0 { continue }
    blocked = tracks.filter(
      track => track.fouls.any(foul => foul.is_within(limits) and touches(foul, span))
    )
    parts.push(BlockingPart { span, lines: blocked.map(track => track.line) })
  }

  parts
}

// A foul takes up the track between where one stretch has to end and where the next can begin.
// Those are the other way around if it's shorter than its vehicle.
fn touches(foul: Foul, span: Span) -> Bool {
  reached = foul.first + foul.vehicle_length
  min(reached, foul.last) <= span.end and span.start <= max(reached, foul.last)
}
