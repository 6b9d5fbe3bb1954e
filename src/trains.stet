// Stands trains on their siding, and judges whether each fits.
import ./blocking { Blockable }
import ./cuts { Cut }
import ./fleet { Count, Fleet, coupled_length }
import ./spacing { Spacing }
import ./units { Meters, Span }

// The locomotives are at the end that's nearer the siding's start. `at` is where that end stands,
// if the planner has said.
pub data Train { name: Text, locomotives: Count, cars: Count, at: Meters? = none }

fn Train.placed_at(self, start: Meters, vehicles: Fleet) -> Cut {
  Cut(@locomotives, @cars, start, vehicles)
}

pub type Verdict =
  | fits(spare: Meters)
  | too_long(excess: Meters)
  | misplaced(overrun: Meters)  // It's short enough, but it stands past a limit.
  | nowhere_to_stand
  // It's between the limits, but without the clearance from another train.
  | too_close(other_train: Text)

// Only this module makes these, so a verdict is always about the span that's drawn.
pub type Standing {
  pub readonly train: Train,
  pub readonly span: Span,
  pub readonly verdict: Verdict,
  pub readonly blocks: List<Size>,  // the lines that it blocks, if it fits
}

pub fn Standing.fits(self) -> Bool { @verdict is :fits(_) }

pub fn Standing.cut(self, vehicles: Fleet) -> Cut { @train.placed_at(@span.start, vehicles) }

// Judges a train as if it had the siding to itself. With no position of its own, it stands where it
// blocks the fewest of the tracks. If it's too long, it's drawn up to the far limit.
pub fn stand(train: Train, vehicles: Fleet, limits: Span?, tracks: [Blockable]) -> Standing {
  spec whole = coupled_length(vehicles, train.locomotives, train.cars)
  claim result.train == train
  claim result.span.end - result.span.start == whole
  claim if train.at is some(at) { result.span.start == at }
  claim result.fits()
    == (limits is some(span) and span.start <= result.span.start and result.span.end <= span.end)

  // Left to stand anywhere, a train fits exactly when the capacity says that it would.
  claim if train.at is none and limits is some(span) {
    result.fits()
      == (vehicles.capacity(span.length(), train.locomotives) is some(cars) and train.cars <= cars)
  }

  claim if train.at is none and limits is some(span) and (tracks.is_empty() or not result.fits()) {
    result.span.end == span.end
  }

  // One that fits names just the tracks that it blocks, in order.
  claim result.blocks
    == if result.fits() { blocking.blocked_lines(result.span, tracks) } else { [] }
  claim if train.at is none and limits is some(span) {
    result.span.end == blocking.best_end(whole, span, tracks)
  }

  claim every track in tracks {
    not result.fits()
      or result.blocks.has(track.line)
      or every foul in track.fouls { not foul.is_within(result.span) }
  }

  // The verdict gives the true reason, and the true amount.
  claim match result.verdict {
    :fits(spare) => limits is some(span) and spare == span.end - span.start - whole
    :too_long(excess) => {
      limits is some(span) and excess > 0 and excess == whole - (span.end - span.start)
    }
    :misplaced(overrun) => {
      limits is some(span)
        and whole <= span.end - span.start
        and overrun > 0
        and (result.span.start + overrun == span.start or result.span.end - overrun == span.end)
    }
    :nowhere_to_stand => limits is none
    :too_close(_) => false
  }

  length = train.placed_at(0, vehicles).span.length()
  start = train.at else limits.map(span => blocking.best_end(length, span, tracks) - length) else 0
  occupied = train.placed_at(start, vehicles).span
  verdict = judge(occupied, limits)
  blocks = if verdict is :fits(_) { blocking.blocked_lines(occupied, tracks) } else { [] }
  Standing { train, span: occupied, verdict, blocks }
}

fn judge(occupied: Span, limits: Span?) -> Verdict {
  span = limits else return :nowhere_to_stand
  spare = span.length() - occupied.length()
  if spare < 0 { return :too_long(-spare) }
  overrun = max(span.start - occupied.start, occupied.end - span.end)
  if overrun > 0 { :misplaced(overrun) } else { :fits(spare) }
}

// Whether one train would fit alone, but is too close to the other, whatever that one's verdict.
spec fn clash(alone: [Standing], one: Int, other: Int, spacing: Spacing) -> Bool {
  0 <= one < alone.size
    and 0 <= other < alone.size
    and one != other
    and alone[one].fits()
    and (spacing.is_close_by_rail(alone[one], alone[other])
      or spacing.is_close_by_air(alone[one], alone[other]))
}

// Whether each train that fits leaves the clearance to every other, along the rails.
pub spec fn are_apart(standings: [Standing], clearance: Meters) -> Bool {
  every index, one in standings {
    every at, other in standings {
      if at != index and one.fits() {
        one.span.end + clearance <= other.span.start or other.span.end + clearance <= one.span.start
      }
    }
  }
}

pub spec fn fitting_length(standings: [Standing]) -> Meters {
  standings.sum(standing => if standing.fits() {
    standing.span.end - standing.span.start
  } else {
    0
  })
}

// Returns a standing for each of a siding's trains, in order.
pub fn stand_all(
  listed: [Train],
  limits: Span?,
  tracks: [Blockable],
  spacing: Spacing,
) -> List<Standing> {
  // Each stands where it would alone.
  claim result.size == listed.size and every index, train in listed {
    result[index].span == stand(train, spacing.vehicles, limits, tracks).span
  }

  // One that fits names all that it blocks, and nothing else.
  claim every standing in result {
    if standing.fits() {
      limits is some(span) and span.covers(standing.span) and every track in tracks {
        standing.blocks.has(track.line)
          or every foul in track.fouls { not foul.is_within(standing.span) }
      }
    }
  }

  claim every standing in result {
    every line in standing.blocks {
      any track in tracks {
        track.line == line and track.is_blocked(standing.span.start, standing.span.end)
      }
    }
  }

  // Those that fit keep clear of the rest, and each has to spare what they all leave.
  claim are_apart(result, spacing.clearance)
  claim every standing in result {
    if standing.verdict is :fits(spare) {
      limits is some(span) and spare == span.end - span.start - fitting_length(result)
    }
  }

  alone = listed.map(train => stand(train, spacing.vehicles, limits, tracks))
  share(alone, limits.map(span => span.length()) else 0, spacing)
}

// Judges a siding's trains together, given what `stand` says of each alone. Of two that are too
// close neither fits, so which trains do doesn't depend on the order that they're listed in.
fn share(alone: [Standing], usable: Meters, spacing: Spacing) -> List<Standing> {
  claim result.size == alone.size
  claim every index, standing in result {
    standing.train == alone[index].train
      and standing.span == alone[index].span
      and if alone[index].fits() {
        standing.verdict is :fits(_) | :too_close(_)
          and standing.blocks == if standing.fits() { alone[index].blocks } else { [] }
      } else {
        standing == alone[index]
      }
  }

  // A train loses its place exactly when it clashes with another, and its verdict names such a one.
  claim every index, standing in result {
    if standing.fits() {
      every other in 0..alone.size { not clash(alone, index, other, spacing) }
    }
  }

  claim every index, standing in result {
    if alone[index].fits() and standing.verdict is :too_close(name) {
      any other in 0..alone.size {
        clash(alone, index, other, spacing) and alone[other].train.name == name
      }
    }
  }

  claim are_apart(result, spacing.clearance)
  claim every standing in result {
    if standing.verdict is :fits(left) { left == usable - fitting_length(result) }
  }

  spaced = List.filled_by(alone.size, index => {
    other = find_too_close(alone, index, spacing) else return alone[index]
    Standing { ..alone[index], verdict: :too_close(alone[other].train.name), blocks: [] }
  })

  spare = usable - spaced.sum(standing => if standing.fits() { standing.span.length() } else { 0 })
  spaced.map(standing => {
    if standing.fits() { Standing { ..standing, verdict: :fits(spare) } } else { standing }
  })
}

// The quick test goes first for all of the trains, so that a heap of them needs no geometry.
fn find_too_close(alone: [Standing], index: Int, spacing: Spacing) -> Int? {
  claim if result is some(other) {
    clash(alone, index, other, spacing)
  } else {
    every other in 0..alone.size { not clash(alone, index, other, spacing) }
  }

  one = alone[index]
  if not one.fits() { return none }
  for at, other in alone {
    if at != index and spacing.is_close_by_rail(one, other) { return at }
  }

  for at, other in alone {
    if at != index and spacing.is_close_by_air(one, other) { return at }
  }

  none
}
