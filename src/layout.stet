// Places each track's pieces end to end, and closes the loops that can be closed.
import math { pi }
import ./geometry { Chain, Pose, Segment, normal_angle }
import ./units { Meters, to_meters }
import ./yard { Bend, Piece, Role, Switch, Track }

// Ends meet if they differ by no more than this. It allows for the rounding of the planner's
// figures. Nothing is moved to take up the difference.
const meeting_distance = 0.005
const meeting_angle = 0.01 * pi / 180.0

// A yard file can't say where a running track goes from an open end, so its traffic is taken to run
// straight on for this many meters.
const run_on_length = 100.0

pub data Layout { lines: List<Line> = [], switches: Map<Text, PlacedSwitch> = Map() }

// A track as it's laid. It includes the branches of the switches that it starts from and joins.
pub data Line {
  name: Text,
  role: Role,
  chain: Chain,
  start: Terminus,
  end: Terminus,
  adjustable_length: Meters? = none,
  run_on: RunOn = RunOn {},
}

// How far a line's traffic runs before its start and after its end, where no rails are listed.
pub data RunOn { before: F64 = 0.0, after: F64 = 0.0 }

pub fn Line.length(self) -> Meters { to_meters(@chain.length()) }

pub type Terminus = open | buffer | switch(toe: Joint) | gap(Gap)

// The place on a line where the segment with this index starts, and the one before it ends.
pub data Joint { line: Size, index: Size }

// The toe is where a switch's two routes part, and `branch` starts there.
pub data PlacedSwitch { toe: Joint, branch: Segment }

// `reached` is where a track ends, and `wanted` is where it would have to end to join the switch.
pub data Gap { switch_name: Text, reached: Pose, wanted: Pose }

pub fn Gap.distance(self) -> F64 { (@reached.point - @wanted.point).length() }

// These three are negative if the track stops short, lies to the right or points to the right.
pub fn Gap.overshoot(self) -> F64 { @wanted.forward().dot(@reached.point - @wanted.point) }
pub fn Gap.offset(self) -> F64 { @wanted.forward().cross(@reached.point - @wanted.point) }
pub fn Gap.angle(self) -> F64 { normal_angle(@reached.heading - @wanted.heading) }

pub fn Gap.meets_in_position(self) -> Bool { @distance() <= meeting_distance }

fn Gap.is_closed(self) -> Bool { @meets_in_position() and @angle().abs() <= meeting_angle }

// Whether a segment has the length and the curvature that the planner listed.
spec fn is_as_listed(segment: Segment, piece: Piece, adjustable_length: Meters) -> Bool {
  shape = (segment.length, segment.curvature)
  match piece {
    :straight(length) => identical(shape, (F64(length), 0.0))
    :adjustable => identical(shape, (F64(adjustable_length), 0.0))
    :curve(bend) => {
      identical(shape, (F64(bend.radius) * bend.angle, bend.side.sign / F64(bend.radius)))
    }
    :switch(Switch { branch, .. }) => {
      identical(shape, (2.0 * F64(branch.radius) * (branch.angle / 2.0).tan(), 0.0))
    }
  }
}

// A track that starts from a switch has the branch before its pieces.
spec fn first_piece_index(track: Track) -> Int {
  if track.start is :from(_) { 1 } else { 0 }
}

// Whether each of the track's pieces is as listed, and starts just where the one before it ends.
spec fn has_pieces(segments: [Segment], track: Track, adjustable_length: Meters) -> Bool {
  first = first_piece_index(track)
  first + track.pieces.size <= segments.size and every index in first..first + track.pieces.size {
    is_as_listed(segments[index], track.pieces[index - first], adjustable_length)
      and if index > 0 {
        identical(segments[index].start, segments[index - 1].end())
      } else {
        track.start is :at(origin) and identical(segments[0].start, origin)
      }
  }
}

spec fn ends_meet(a: Pose, b: Pose) -> Bool {
  (a.point - b.point).length() <= 0.005
    and normal_angle(a.heading - b.heading).abs() <= 0.01 * pi / 180.0
}

// Whether the line is the track, with nothing bent, and has a gap just when its join fails to meet.
pub spec fn Line.is_laid_from(self, track: Track) -> Bool {
  segments = @chain.segments
  count = first_piece_index(track) + track.pieces.size
  @name == track.name
    and @role == track.role
    and has_pieces(segments, track, @adjustable_length else 0)
    and match @end {
      :open => track.end is :open and segments.size == count
      :buffer => track.end is :buffer and segments.size == count
      :switch(_) => {
        track.end is :join(_)
          and segments.size == count + 1
          and count > 0
          and ends_meet(segments[count - 1].end(), segments[count].start)
      }
      :gap(gap) => {
        track.end == :join(gap.switch_name)
          and segments.size == count
          and count > 0
          and identical(gap.reached, segments[count - 1].end())
          and not ends_meet(gap.reached, gap.wanted)
      }
    }
}

// The tracks have to be as `yard_file.parse` returns them.
pub fn lay_out(tracks: [Track]) -> Layout {
  claim every track in tracks {
    any line in result.lines { line.is_laid_from(track) }
  }

  var layout = Layout {}
  for track in tracks { layout.add_track(track) }
  layout
}

fn Layout.add_track(edit self, track: Track) {
  spec count = (old @lines).size
  claim @lines.size > count and @lines[count].is_laid_from(track)
  claim every index in 0..count { identical(@lines[index], (old @lines)[index]) }

  var segments = @place_pieces(track, 0), adjustable_length: Meters? = none
  if track.end is :join(name) and track.pieces.find(:adjustable) is some(index) {
    from_adjustable = segments.last_items(track.pieces.size - index)
    length = closing_length(from_adjustable, @switches[name].branch.end())
    segments = @place_pieces(track, length)
    adjustable_length = length
  }

  start: Terminus = if track.start is :from(name) { :switch(@switches[name].toe) } else { :open }
  end: Terminus = match track.end {
    :open => :open
    :buffer => :buffer
    :join(name) => @join(edit segments, name)
  }

  @lines.push(Line {
    name: track.name,
    role: track.role,
    chain: Chain(segments),
    start,
    end,
    adjustable_length,
    run_on: run_on_of(track),
  })

  if end is :gap(gap) { @add_stub(gap.switch_name) }
}

fn run_on_of(track: Track) -> RunOn {
  if track.role is not :running { return RunOn {} }
  RunOn {
    before: if track.start is :at(_) { run_on_length } else { 0.0 },
    after: if track.end is :open { run_on_length } else { 0.0 },
  }
}

// Returns the branch that the track starts from, if any, and then a segment for each piece. It also
// records where the track's switches are, in place of any earlier try.
fn Layout.place_pieces(edit self, track: Track, adjustable_length: Meters) -> List<Segment> {
  claim result.size == first_piece_index(track) + track.pieces.size
  claim has_pieces(result, track, adjustable_length)

  var segments = List<Segment>()
  var pose = match track.start {
    :at(origin) => origin
    :from(name) => {
      segments.push(@switches[name].branch)
      @switches[name].branch.end()
    }
  }

  for piece in track.pieces {
    segment = place(piece, pose, adjustable_length)
    if piece is :switch(switch) { @add_switch(switch, segment, segments.size) }
    segments.push(segment)
    pose = segment.end()
  }

  segments
}

// For a switch, this returns the straight route, which reaches as far beyond the point where the
// two routes' tangents cross as the branch does.
fn place(piece: Piece, start: Pose, adjustable_length: Meters) -> Segment {
  match piece {
    :straight(length) => Segment { start, length: F64(length) }
    :adjustable => Segment { start, length: F64(adjustable_length) }
    :curve(bend) => arc(start, bend)
    :switch(Switch { branch, .. }) => {
      Segment { start, length: 2.0 * F64(branch.radius) * (branch.angle / 2.0).tan() }
    }
  }
}

fn arc(start: Pose, bend: Bend) -> Segment {
  radius = F64(bend.radius)
  Segment { start, length: radius * bend.angle, curvature: bend.side.sign / radius }
}

// `through` is the switch's straight route, at `index` in the line that's being laid.
fn Layout.add_switch(edit self, switch: Switch, through: Segment, index: Size) {
  line = @lines.size
  @switches[switch.name] = match switch.direction {
    :facing => PlacedSwitch {
      toe: Joint { line, index },
      branch: arc(through.start, switch.branch),
    }
    :trailing => {
      // Looking back along the track swaps left and right.
      mirrored = arc(through.end().reversed(), switch.branch)
      branch = Segment { ..mirrored, curvature: -mirrored.curvature }
      PlacedSwitch { toe: Joint { line, index: index + 1 }, branch }
    }
  }
}

// The first segment is a straight of no length. Returns the length for it that brings the last
// one's end nearest to the target. If that end is already past the target, the nearest is a length
// of 0, and a gap remains.
fn closing_length(segments: [Segment], target: Pose) -> Meters {
  miss = target.point - segments[segments.size - 1].end().point
  max(to_meters(miss.dot(segments[0].start.forward())), 0)
}

// Continues the segments through the switch's branch, if they meet it.
fn Layout.join(self, edit segments: List<Segment>, switch_name: Str) -> Terminus {
  switch = @switches[switch_name]
  way_in = switch.branch.reversed()
  gap = Gap { switch_name, reached: segments[segments.size - 1].end(), wanted: way_in.start }
  if not gap.is_closed() { return :gap(gap) }
  segments.push(way_in)
  :switch(switch.toe)
}

// A branch that its track doesn't reach is still there, as a line of its own.
fn Layout.add_stub(edit self, switch_name: Str) {
  switch = @switches[switch_name]
  @lines.push(Line {
    name: "the branch of {switch_name}",
    role: :running,
    chain: Chain([switch.branch]),
    start: :switch(switch.toe),
    end: :open,
  })
}
