// What a train blocks, on a siding that's allowed to block other tracks.
import ./limits { Foul, is_mark, mark_at_or_after, mark_at_or_before }
import ./units { Meters, Span }

// A line that a siding may block, and the places on the siding that foul it.
pub data Blockable { line: Size, fouls: List<Foul> }

// Whether a train from `start` to `end` blocks the track: some vehicle would foul it somewhere
// between the marks that are around the train.
pub spec fn Blockable.is_blocked(self, start: Meters, end: Meters) -> Bool {
  any foul in @fouls {
    any at: Meters {
      start.units.floor_div(100) * 100 <= at.units
        and (at + foul.vehicle_length).units <= end.units.ceil_div(100) * 100
        and foul.first <= at <= foul.last
    }
  }
}

pub spec fn count_blocked(tracks: [Blockable], start: Meters, end: Meters) -> Int {
  tracks.count(track => track.is_blocked(start, end))
}

fn Blockable.is_fouled_within(self, span: Span) -> Bool { @fouls.any(foul => foul.is_within(span)) }

// A train is judged by the marks around it, so one that blocks nothing could have limits there.
fn widened(span: Span) -> Span {
  Span { start: mark_at_or_before(span.start), end: mark_at_or_after(span.end) }
}

// Returns the lines that a train blocks if it stands here, in the order that they're given.
pub fn blocked_lines(occupied: Span, tracks: [Blockable]) -> List<Size> {
  claim result == tracks
    .filter(track => track.is_blocked(occupied.start, occupied.end))
    .map(track => track.line)

  // No vehicle of the train can be where it fouls a line that's left out.
  claim every track in tracks {
    result.has(track.line) or every foul in track.fouls { not foul.is_within(occupied) }
  }

  span = widened(occupied)
  tracks.filter(track => track.is_fouled_within(span)).map(track => track.line)
}

// Returns where a train's far end stands: at the furthest mark where it blocks the fewest lines.
pub fn best_end(length: Meters, limits: Span, tracks: [Blockable]) -> Meters {
  claim result == limits.end or (is_mark(result) and limits.start + length <= result <= limits.end)

  // Any other mark where it fits is worse, or else as good but no further along.
  claim every other: Meters {
    if is_mark(limits.end) and is_mark(other) and limits.start + length <= other <= limits.end {
      count_blocked(tracks, result - length, result) < count_blocked(tracks, other - length, other)
        or (count_blocked(tracks, result - length, result)
            == count_blocked(tracks, other - length, other)
          and other <= result)
    }
  }

  ends = possible_ends(limits.end, tracks.flat_map(track => track.fouls))
    .filter(end => end == limits.end or limits.start + length <= end)
  best = ends.min_by(end => (blocked_count(length, end, tracks), -end))
    else panic("the far limit is one")
  prove every other: Meters {
    if is_mark(limits.end) and is_mark(other) and limits.start + length <= other <= limits.end {
      any end in ends {
        other <= end
          and count_blocked(tracks, end - length, end)
            <= count_blocked(tracks, other - length, other)
      }
    }
  } by {
    spec fouls = tracks.flat_map(track => track.fouls)
    prove every end in ends {
      if is_mark(end) and is_short_of_same_fouls(end, other, fouls) {
        count_blocked(tracks, end - length, end) <= count_blocked(tracks, other - length, other)
      }
    } by {
      moving_on_blocks_no_more(tracks, length, end, other)
    }
  }

  best
}

fn blocked_count(length: Meters, end: Meters, tracks: [Blockable]) -> Int {
  claim result == count_blocked(tracks, end - length, end)

  span = widened(Span { start: end - length, end })
  tracks.count(track => track.is_fouled_within(span))
}

spec fn is_short_of_same_fouls(end: Meters, other: Meters, fouls: [Foul]) -> Bool {
  other <= end and every foul in fouls {
    if other < foul.first + foul.vehicle_length { end < foul.first + foul.vehicle_length }
  }
}

// A train that moves on only blocks more once it reaches a foul. So the best place is just short of
// one, or at the far limit.
fn possible_ends(far_limit: Meters, fouls: [Foul]) -> List<Meters> {
  claim every end in result { end == far_limit or (is_mark(end) and end < far_limit) }
  claim every other: Meters {
    if is_mark(other) and other <= far_limit {
      any end in result { is_short_of_same_fouls(end, other, fouls) }
    }
  }

  var ends: List<Meters> = [far_limit]
  for foul in fouls {
    end = foul.limit_before(foul.first)
    if end < far_limit { ends.push(end) }
  }

  ends
}

proof fn moving_on_blocks_no_more(tracks: [Blockable], length: Meters, end: Meters, other: Meters) {
  require is_mark(end), is_mark(other)
  require is_short_of_same_fouls(end, other, tracks.flat_map(track => track.fouls))
  claim count_blocked(tracks, end - length, end) <= count_blocked(tracks, other - length, other)
}

// Returns the stretches that are between the limits, from the start. One that's inside another is
// left out.
pub fn stretches_between(limits: Span, stretches: [Span]) -> List<Span> {
  claim every span in result { limits.covers(span) and stretches.has(span) }
  claim every span in stretches {
    if limits.covers(span) { result.any(kept => kept.covers(span)) }
  }

  var found = List<Span>()
  in_order = stretches.sorted_by(span => (span.start, -span.end))
  for done, span in in_order {
    invariant every seen in in_order[..done] {
      if limits.covers(seen) { found.any(kept => kept.covers(seen)) }
    }

    if limits.covers(span) and not found.any(kept => kept.covers(span)) { found.push(span) }
  }

  found
}

// Track between the limits that's outside every stretch, and the lines that are blocked there.
pub data BlockingPart { span: Span, lines: List<Size> }

// The stretches have to be as `stretches_between` returns them.
pub fn parts_outside(limits: Span, stretches: [Span], tracks: [Blockable]) -> List<BlockingPart> {
  starts = [limits.start] + stretches.map(span => span.end)
  ends = stretches.map(span => span.start) + [limits.end]
  var parts = List<BlockingPart>()
  for index, start in starts {
    span = Span { start, end: ends[index] }
    if span.length() <= 0 { continue }
    blocked = tracks.filter(
      track => track.fouls.any(foul => foul.is_within(limits) and touches(foul, span))
    )
    parts.push(BlockingPart { span, lines: blocked.map(track => track.line) })
  }

  parts
}

// A foul takes up the track between where one stretch has to end and where the next can begin.
// Those are the other way around if it's shorter than its vehicle.
fn touches(foul: Foul, span: Span) -> Bool {
  reached = foul.first + foul.vehicle_length
  min(reached, foul.last) <= span.end and span.start <= max(reached, foul.last)
}
