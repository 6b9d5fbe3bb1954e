// Places each track's pieces end to end, and closes the loops that can be closed.
import math { pi }
import ./geometry { Chain, Pose, Segment, normal_angle }
import ./units { Meters, to_meters }
import ./yard { Bend, Piece, Role, Switch, Track }

// Ends meet if they differ by no more than this. It allows for the rounding of the planner's
// figures. Nothing is moved to take up the difference.
const meeting_distance = 0.005
const meeting_angle = 0.01 * pi / 180.0

pub data Layout { lines: List<Line> = [], switches: Map<Text, PlacedSwitch> = Map() }

// A track as it's laid. It includes the branches of the switches that it starts from and joins.
pub data Line {
  name: Text,
  role: Role,
  chain: Chain,
  start: Terminus,
  end: Terminus,
  adjustable_length: Meters? = none,
}

pub fn Line.length(self) -> Meters { to_meters(@chain.length()) }

pub type Terminus = open | buffer | switch(toe: Joint) | gap(Gap)

// The place on a line where the segment with this index starts, and the one before it ends.
pub data Joint { line: Size, index: Size }

// The toe is where a switch's two routes part, and `branch` starts there.
pub data PlacedSwitch { toe: Joint, branch: Segment }

// `reached` is where a track ends, and `wanted` is where it would have to end to join the switch.
pub data Gap { switch_name: Text, reached: Pose, wanted: Pose }

pub fn Gap.distance(self) -> F64 { (@reached.point - @wanted.point).length() }

// These three are negative if the track stops short, lies to the right or points to the right.
pub fn Gap.overshoot(self) -> F64 { @wanted.forward().dot(@reached.point - @wanted.point) }
pub fn Gap.offset(self) -> F64 { @wanted.forward().cross(@reached.point - @wanted.point) }
pub fn Gap.angle(self) -> F64 { normal_angle(@reached.heading - @wanted.heading) }

fn Gap.is_closed(self) -> Bool {
  @distance() <= meeting_distance and @angle().abs() <= meeting_angle
}

// The tracks have to be as `yard_file.parse` returns them.
pub fn lay_out(tracks: [Track]) -> Layout {
  var layout = Layout {}
  for track in tracks { layout.add_track(track) }
  layout
}

fn Layout.add_track(edit self, track: Track) {
  var start = Terminus.open, segments = List<Segment>()
  origin = match track.start {
    :at(pose) => pose
    :from(name) => {
      start = :switch(@switches[name].toe)
      segments.push(@switches[name].branch)
      @switches[name].branch.end()
    }
  }

  var pose = origin, adjustable_index: Int? = none
  for piece in track.pieces {
    segment = place(piece, pose)
    if piece is :adjustable { adjustable_index = segments.size }
    if piece is :switch(switch) { @add_switch(switch, segment, segments.size) }
    segments.push(segment)
    pose = segment.end()
  }

  var adjustable_length: Meters? = none
  end: Terminus = match track.end {
    :open => :open
    :buffer => :buffer
    :join(name) => {
      if adjustable_index is some(index) {
        adjustable_length = stretch_toward(edit segments[index..], @switches[name].branch.end())
      }

      @join(edit segments, name)
    }
  }

  chain = Chain(segments)
  @lines.push(Line { name: track.name, role: track.role, chain, start, end, adjustable_length })
  if end is :gap(gap) { @add_stub(gap.switch_name) }
}

// An adjustable straight has no length yet. For a switch, this returns the straight route, which
// reaches as far beyond the point where the two routes' tangents cross as the branch does.
fn place(piece: Piece, start: Pose) -> Segment {
  match piece {
    :straight(length) => Segment { start, length: F64(length) }
    :adjustable => Segment { start, length: 0.0 }
    :curve(bend) => arc(start, bend)
    :switch(Switch { branch, .. }) => {
      Segment { start, length: 2.0 * F64(branch.radius) * (branch.angle / 2.0).tan() }
    }
  }
}

fn arc(start: Pose, bend: Bend) -> Segment {
  radius = F64(bend.radius)
  Segment { start, length: radius * bend.angle, curvature: bend.side.sign / radius }
}

// `through` is the switch's straight route, at `index` in the line that's being laid.
fn Layout.add_switch(edit self, switch: Switch, through: Segment, index: Size) {
  line = @lines.size
  @switches[switch.name] = match switch.direction {
    :facing => PlacedSwitch {
      toe: Joint { line, index },
      branch: arc(through.start, switch.branch),
    }
    :trailing => {
      // Looking back along the track swaps left and right.
      mirrored = arc(through.end().reversed(), switch.branch)
      branch = Segment { ..mirrored, curvature: -mirrored.curvature }
      PlacedSwitch { toe: Joint { line, index: index + 1 }, branch }
    }
  }
}

// Gives the first segment, a straight of no length, the length that brings the last one's end
// nearest to the target, and returns it. The other segments only slide along with it. If they
// already reach past the target, the nearest is a length of 0, and a gap remains.
fn stretch_toward(edit segments: [Segment], target: Pose) -> Meters {
  direction = segments[0].start.forward()
  shortfall = (target.point - segments[segments.size - 1].end().point).dot(direction)
  length = max(to_meters(shortfall), 0)
  segments[0].length = F64(length)
  for edit segment in segments[1..] { segment.start.point += direction * F64(length) }
  length
}

// Continues the segments through the switch's branch, if they meet it.
fn Layout.join(self, edit segments: List<Segment>, switch_name: Str) -> Terminus {
  switch = @switches[switch_name]
  way_in = switch.branch.reversed()
  gap = Gap { switch_name, reached: segments[segments.size - 1].end(), wanted: way_in.start }
  if not gap.is_closed() { return :gap(gap) }
  segments.push(way_in)
  :switch(switch.toe)
}

// A branch that its track doesn't reach is still there, as a line of its own.
fn Layout.add_stub(edit self, switch_name: Str) {
  switch = @switches[switch_name]
  @lines.push(Line {
    name: "the branch of {switch_name}",
    role: :running,
    chain: Chain([switch.branch]),
    start: :switch(switch.toe),
    end: :open,
  })
}
