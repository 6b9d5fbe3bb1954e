// What a train blocks, on a siding that's allowed to block other tracks.
import ./limits { Foul, mark_at_or_after, mark_at_or_before }
import ./units { Meters, Span }

// A line that a siding may block, and the places on the siding that foul it.
pub data Blockable { line: Size, fouls: List<Foul> }

fn Blockable.is_fouled_within(self, span: Span) -> Bool {
  @fouls.any(
    foul => span.start <= foul.last
      and max(foul.first, span.start) + foul.vehicle_length <= span.end
  )
}

// A train is judged by the marks around it, so one that blocks nothing could have limits there.
fn widened(span: Span) -> Span {
  Span { start: mark_at_or_before(span.start), end: mark_at_or_after(span.end) }
}

// Returns the lines that a train blocks if it stands here, in the order that they're given.
pub fn blocked_lines(occupied: Span, tracks: [Blockable]) -> List<Size> {
  span = widened(occupied)
  tracks.filter(track => track.is_fouled_within(span)).map(track => track.line)
}
