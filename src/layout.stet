// Places each track's pieces end to end, and closes the loops that can be closed.
import math { pi }
import ./geometry { Chain, Pose, Segment, normal_angle }
import ./units { Meters, to_meters }
import ./yard { Bend, Piece, Role, Switch, Track }

// Ends meet if they differ by no more than this. It allows for the rounding of the planner's
// figures. Nothing is moved to take up the difference.
const meeting_distance = 0.005
const meeting_angle = 0.01 * pi / 180.0

pub data Layout { lines: List<Line> = [], switches: Map<Text, PlacedSwitch> = Map() }

// A track as it's laid. It includes the branches of the switches that it starts from and joins.
pub data Line {
  name: Text,
  role: Role,
  chain: Chain,
  start: Terminus,
  end: Terminus,
  adjustable_length: Meters? = none,
}

pub fn Line.length(self) -> Meters { to_meters(@chain.length()) }

pub type Terminus = open | buffer | switch(toe: Joint) | gap(Gap)

// The place on a line where the segment with this index starts, and the one before it ends.
pub data Joint { line: Size, index: Size }

// The toe is where a switch's two routes part, and `branch` starts there.
pub data PlacedSwitch { toe: Joint, branch: Segment }

// `reached` is where a track ends, and `wanted` is where it would have to end to join the switch.
pub data Gap { switch_name: Text, reached: Pose, wanted: Pose }

pub fn Gap.distance(self) -> F64 { (@reached.point - @wanted.point).length() }

// These three are negative if the track stops short, lies to the right or points to the right.
pub fn Gap.overshoot(self) -> F64 { @wanted.forward().dot(@reached.point - @wanted.point) }
pub fn Gap.offset(self) -> F64 { @wanted.forward().cross(@reached.point - @wanted.point) }
pub fn Gap.angle(self) -> F64 { normal_angle(@reached.heading - @wanted.heading) }

fn Gap.is_closed(self) -> Bool {
  @distance() <= meeting_distance and @angle().abs() <= meeting_angle
}

// The tracks have to be as `yard_file.parse` returns them.
pub fn lay_out(tracks: [Track]) -> Layout {
  var layout = Layout {}
  for track in tracks { layout.add_track(track) }
  layout
}

fn Layout.add_track(edit self, track: Track) {
  var segments = @place_pieces(track, 0), adjustable_length: Meters? = none
  if track.end is :join(name) and track.pieces.find(:adjustable) is some(index) {
    from_adjustable = segments.last_items(track.pieces.size - index)
    length = closing_length(from_adjustable, @switches[name].branch.end())
    segments = @place_pieces(track, length)
    adjustable_length = length
  }

  start: Terminus = if track.start is :from(name) { :switch(@switches[name].toe) } else { :open }
  end: Terminus = match track.end {
    :open => :open
    :buffer => :buffer
    :join(name) => @join(edit segments, name)
  }

  chain = Chain(segments)
  @lines.push(Line { name: track.name, role: track.role, chain, start, end, adjustable_length })
  if end is :gap(gap) { @add_stub(gap.switch_name) }
}

// Returns the branch that the track starts from, if any, and then a segment for each piece. It also
// records where the track's switches are, in place of any earlier try.
fn Layout.place_pieces(edit self, track: Track, adjustable_length: Meters) -> List<Segment> {
  var segments = List<Segment>()
  var pose = match track.start {
    :at(origin) => origin
    :from(name) => {
      segments.push(@switches[name].branch)
      @switches[name].branch.end()
    }
  }

  for piece in track.pieces {
    segment = place(piece, pose, adjustable_length)
    if piece is :switch(switch) { @add_switch(switch, segment, segments.size) }
    segments.push(segment)
    pose = segment.end()
  }

  segments
}

// For a switch, this returns the straight route, which reaches as far beyond the point where the
// two routes' tangents cross as the branch does.
fn place(piece: Piece, start: Pose, adjustable_length: Meters) -> Segment {
  match piece {
    :straight(length) => Segment { start, length: F64(length) }
    :adjustable => Segment { start, length: F64(adjustable_length) }
    :curve(bend) => arc(start, bend)
    :switch(Switch { branch, .. }) => {
      Segment { start, length: 2.0 * F64(branch.radius) * (branch.angle / 2.0).tan() }
    }
  }
}

fn arc(start: Pose, bend: Bend) -> Segment {
  radius = F64(bend.radius)
  Segment { start, length: radius * bend.angle, curvature: bend.side.sign / radius }
}

// `through` is the switch's straight route, at `index` in the line that's being laid.
fn Layout.add_switch(edit self, switch: Switch, through: Segment, index: Size) {
  line = @lines.size
  @switches[switch.name] = match switch.direction {
    :facing => PlacedSwitch {
      toe: Joint { line, index },
      branch: arc(through.start, switch.branch),
    }
    :trailing => {
      // Looking back along the track swaps left and right.
      mirrored = arc(through.end().reversed(), switch.branch)
      branch = Segment { ..mirrored, curvature: -mirrored.curvature }
      PlacedSwitch { toe: Joint { line, index: index + 1 }, branch }
    }
  }
}

// The first segment is a straight of no length. Returns the length for it that brings the last
// one's end nearest to the target. If that end is already past the target, the nearest is a length
// of 0, and a gap remains.
fn closing_length(segments: [Segment], target: Pose) -> Meters {
  miss = target.point - segments[segments.size - 1].end().point
  max(to_meters(miss.dot(segments[0].start.forward())), 0)
}

// Continues the segments through the switch's branch, if they meet it.
fn Layout.join(self, edit segments: List<Segment>, switch_name: Str) -> Terminus {
  switch = @switches[switch_name]
  way_in = switch.branch.reversed()
  gap = Gap { switch_name, reached: segments[segments.size - 1].end(), wanted: way_in.start }
  if not gap.is_closed() { return :gap(gap) }
  segments.push(way_in)
  :switch(switch.toe)
}

// A branch that its track doesn't reach is still there, as a line of its own.
fn Layout.add_stub(edit self, switch_name: Str) {
  switch = @switches[switch_name]
  @lines.push(Line {
    name: "the branch of {switch_name}",
    role: :running,
    chain: Chain([switch.branch]),
    start: :switch(switch.toe),
    end: :open,
  })
}
