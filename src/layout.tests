import vectors { vec2 }
import ./samples { balloon, passing_loop, yard_of }

fn layout_of(tracks: Str) -> Layout { lay_out(yard_of(tracks).tracks) }

// Returns the loop, once its last curve is replaced by these pieces.
fn loop_ending_with(pieces: Str) -> Line {
  layout_of(
    passing_loop.replace("curve right radius 200 angle 10\n  join", "{pieces}\njoin")
  ).lines[1]
}

fn gap_of(line: Line) -> Gap {
  :gap(gap) = line.end else panic("{line.name} has no gap")
  gap
}

test "the adjustable straight closes a loop, on either side and at any heading" {
  mirrored = passing_loop.replace("ing left", "ing right").replace("curve right", "curve left")
  origin = each("0 0 heading 0", "0 0 heading 180", "665000 7750000 heading -37.5")
  layout = layout_of(each(Text(passing_loop), mirrored).replace("0 0 heading 0", origin))

  // The toes are 400 + 4 × 200 tan 5° apart, and the four arcs cover 4 × 200 sin 10° of that.
  expect layout.lines[1].adjustable_length == 331.072
  expect layout.lines[1].start == :switch(Joint { line: 0, index: 1 })
  expect layout.lines[1].end == :switch(Joint { line: 0, index: 4 })
}

test "a loop on the left lies to the north of a line that runs east" {
  chain = layout_of(passing_loop).lines[1].chain
  expect (chain.pose_at(chain.length() / 2.0).point - vec2(284.995, 6.077)).length() < 0.001
}

test "a balloon loop closes on its own switch" {
  [line] = layout_of(balloon).lines else panic("a closed loop leaves no stub")
  expect line.adjustable_length == 346.41
  expect line.end == :switch(Joint { line: 0, index: 1 })
}

test "a switch after the adjustable straight moves with it" {
  spur = "adjustable\nswitch S facing left radius 200 angle 10"
  layout = layout_of("{passing_loop.replace("adjustable", spur)}\ntrack Spur from S")
  expect layout.lines[1].end is :switch(_)
  expect layout.lines[2].chain.segments[0].start == layout.lines[1].chain.segments[2].end()
}

test "a miss to the side is left as a gap, and the branch as a stub" {
  // The larger radius moves the end 50 × (1 - cos 10°) further over, which is square to the main.
  line = loop_ending_with("curve right radius 250 angle 10")
  expect gap_of(line).distance().is_near(0.7596, 0.001)
  expect gap_of(line).offset() < 0.0 and gap_of(line).angle().abs() < 1e-9

  layout = layout_of(passing_loop.replace("adjustable", "300"))
  expect layout.lines[2].chain.segments == [layout.switches["E"].branch]
}

test "ends in the same place don't meet if they point different ways" {
  gap = gap_of(loop_ending_with("curve right radius 200 angle 10\ncurve left radius 22 angle 0.02"))
  expect gap.distance() < meeting_distance and gap.angle().to_degrees().is_near(0.02, 1e-9)
}

test "a loop of fixed pieces meets only within 5 mm" {
  (length, meets) =
    each(("331.066", false), ("331.068", true), ("331.077", true), ("331.079", false))
  line = layout_of(passing_loop.replace("adjustable", length)).lines[1]
  expect (line.end is :switch(_)) == meets
}

test "an adjustable straight is never given a negative length" {
  line = loop_ending_with("straight 340\ncurve right radius 200 angle 10")
  expect line.adjustable_length == 0
  expect gap_of(line).distance().is_near(8.928, 0.001)
  expect gap_of(line).overshoot().is_near(8.792, 0.001)  // This is along the branch, at 10°.
}

type Radius = Int where 22 <= it <= 500
type Degrees = Int where 1 <= it <= 120
data Curve { is_left: Bool, radius: Radius, degrees: Degrees }

fn Curve.line(self) -> Text {
  "curve {if @is_left { "left" } else { "right" }} radius {@radius} angle {@degrees}\n"
}

test "whether or not a loop closes, no piece is bent, stretched or pulled apart" (
  curves: List<Curve>,
) {
  line = loop_ending_with("curve right radius 200 angle 10\n{curves.map(c => c.line()).join("")}")
  segments = line.chain.segments
  for index, curve in curves {
    segment = segments[4 + index]
    expect segment.curvature == (if curve.is_left { 1.0 } else { -1.0 }) / F64(curve.radius)
    expect segment.length.is_near(F64(curve.radius * curve.degrees) * pi / 180.0, 1e-9)
  }

  for index in 1..4 + curves.size {
    before = segments[index - 1].end()
    expect (segments[index].start.point - before.point).length() < 1e-6
    expect normal_angle(segments[index].start.heading - before.heading).abs() < 1e-9
  }

  // No other length of the straight, which runs east, would make the gap smaller.
  if line.end is :gap(gap) {
    expect gap.reached == segments[segments.size - 1].end()
    too_far_east = gap.reached.point.x - gap.wanted.point.x
    expect too_far_east.abs() < 0.001 or (too_far_east > 0.0 and line.adjustable_length == 0)
  }
}
