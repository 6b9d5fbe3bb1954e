// Windows onto the yard, at a siding's limits and at a gap.
import markup
import math { pi }
import vectors { vec2 }
import ../geometry { Point, Pose }
import ../layout { Gap, Layout }
import ../rectangle { Rectangle }
import ../room { Reason }
import ../siding { Siding }
import ../units { figure }
import ./scene { Scene }
import ./shapes { box, gap_marker, label, limit_marker, px, rule }

const window_size: Point = vec2(350.0, 124.0)
const first_window: Point = vec2(840.0, 16.0)
const second_window: Point = vec2(1210.0, 16.0)

// The close-ups of limits all have this many pixels to the meter.
const limit_scale = 5.5

pub fn of_limits(scene: Scene, layout: Layout, siding: Siding) -> List<Html> {
  (some(limits), some(reasons)) = (siding.limits, siding.reasons) else return []
  chain = layout.lines[siding.line].chain
  var parts = List<Html>()
  for (corner, limit, reason, facing) in [
    (first_window, limits.start, reasons.start, 0.0),
    (second_window, limits.end, reasons.end, pi),
  ] {
    window = Window { scene, corner, focus: chain.pose_at(F64(limit)), scale: limit_scale }
    caption = "Limit at {figure(limit)} m, {describe_reason(reason, layout)}"
    vehicles = scene.vehicles(shape => window.may_show(shape))
    parts.push(window.draw("<use href='#tracks'/>{vehicles}{outlines(scene, reason)}", caption))
    parts.push(limit_marker(window.middle(), facing))
  }

  parts
}

fn describe_reason(reason: Reason, layout: Layout) -> Text {
  match reason {
    :foul(conflict) => "to clear {layout.lines[conflict.line].name}"
    :toe => "for the toe of its switch"
    :end_of_rails => "for the end of the rails"
  }
}

fn outlines(scene: Scene, reason: Reason) -> List<Html> {
  :foul(conflict) = reason else return []
  [scene.outline(conflict.parked, "ghost"), scene.outline(conflict.passing, "ghost")]
}

pub fn of_gap(scene: Scene, gap: Gap) -> List<Html> {
  // The gap is drawn 60 pixels long, unless the ends are almost in the same place.
  focus = Pose { ..gap.wanted, point: (gap.reached.point + gap.wanted.point) / 2.0 }
  window = Window { scene, corner: first_window, focus, scale: 60.0 / max(gap.distance(), 0.03) }
  (reached, wanted) = (window.locate(gap.reached.point), window.locate(gap.wanted.point))
  [
    window.draw("<use href='#rails'/>", "The center lines at the two ends"),
    rule(reached, wanted, "gap dashed"),
    gap_marker(reached),
    gap_marker(wanted),
  ]
}

// A close-up. It's turned so that `focus` points to the right, as the strip diagram does.
type Window { scene: read Scene, corner: Point, focus: Pose, scale: F64 }

fn Window.middle(self) -> Point { @corner + window_size / 2.0 }

fn Window.may_show(self, shape: Rectangle) -> Bool {
  shape.distance_to(@focus.point) * @scale <= window_size.length() / 2.0
}

fn Window.locate(self, point: Point) -> Point {
  offset = point - @focus.point
  @middle() + vec2(@focus.forward().dot(offset), -@focus.forward().cross(offset)) * @scale
}

fn Window.draw(self, content: Html, caption: Str) -> Html {
  focus = @scene.locate(@focus.point)
  zoom = "translate({window_size.x / 2.0} {window_size.y / 2.0}) scale({@scale})"
  aim = "rotate({px(@focus.heading.to_degrees())}) translate({-focus.x} {-focus.y})"
  """
    {box(@corner, window_size, "ground")}
    <svg x="{@corner.x}" y="{@corner.y}" width="{window_size.x}" height="{window_size.y}">
    <g transform="{zoom} {aim}" stroke-width="{1.0 / @scale}">{content}</g></svg>
    {label(@corner + vec2(0.0, window_size.y + 19.0), "note", caption)}
    """
}
