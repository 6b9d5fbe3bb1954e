// The whole yard, to one scale in both directions and with north up.
import markup
import vectors { vec2 }
import ../geometry { Point }
import ../report
import ../survey { Survey }
import ../units { Span }
import ./callouts { Callout }
import ./scene { Scene }
import ./shapes { Band, box, gap_marker, label, limit_marker, margin, px, rule, sheet_width }

const padding = 30.0
const max_height = 760.0

// `scale` is in pixels to the meter. The middle of the yard is at y = 0.
type View { scene: read Scene, scale: F64 }

fn View.locate(self, point: Point) -> Point {
  vec2(sheet_width / 2.0, 0.0) + @scene.locate(point) * @scale
}

pub fn draw(survey: Survey, scene: Scene) -> Band {
  size = scene.bounds.half_size * 2.0
  scale = min((sheet_width - 2.0 * (margin + padding)) / size.x, max_height / size.y)
  view = View { scene, scale }
  edge = size.y * scale / 2.0 + 12.0
  all_labels = labels(survey, view)
  mean_y = all_labels.sum(callout => callout.anchor.y) / F64(all_labels.size)
  above = callouts.arrange(all_labels.filter(callout => callout.anchor.y < mean_y))
  below = callouts.arrange(all_labels.filter(callout => callout.anchor.y >= mean_y))
  middle = padding + callouts.height(above) + edge
  height = middle + edge + callouts.height(below) + 1.5 * padding
  picture: Html = """
    <g transform="translate(0 {px(middle)})">
    <g transform="translate({sheet_width / 2.0} 0) scale({scale})">
    <use href="#tracks" stroke-width="{min(0.8 / scale, 0.5)}"/>{scene.vehicles(_ => true)}</g>
    {callouts.draw(above, -edge)}{callouts.draw(below, edge)}{markers(survey, view)}</g>

    """
  ground = box(vec2(margin, 0.0), vec2(sheet_width - 2.0 * margin, height), "ground")
  Band { height, parts: [ground, picture, scale_bar(vec2(margin + padding, height - 20.0), scale)] }
}

fn markers(survey: Survey, view: View) -> List<Html> {
  var drawn = List<Html>()
  for siding in survey.sidings {
    limits = siding.limits else continue
    chain = survey.layout.lines[siding.line].chain
    for pose in [chain.pose_at(F64(limits.start)), chain.pose_at(F64(limits.end)).reversed()] {
      drawn.push(limit_marker(view.locate(pose.point), pose.heading))
    }
  }

  for line in survey.layout.lines {
    :gap(gap) = line.end else continue
    (reached, wanted) = (view.locate(gap.reached.point), view.locate(gap.wanted.point))
    drawn.extend([rule(reached, wanted, "gap dashed"), gap_marker(reached), gap_marker(wanted)])
  }

  drawn
}

fn labels(survey: Survey, view: View) -> List<Callout> {
  var found = List<Callout>()
  for index, siding in survey.sidings {
    line = survey.layout.lines[siding.line]
    span = siding.limits else Span { start: 0, end: line.length() }

    // Parallel sidings are labeled at different places, so that their lines can be told apart.
    share = 0.15 + 0.7 * (0.5 + 0.382 * F64(index)).floor_mod(1.0)
    anchor = view.locate(line.chain.pose_at(F64(span.start) + F64(span.length()) * share).point)
    words = "{line.name}: {report.describe_capacity(siding)}"
    found.push(Callout { anchor, words, class: "of-siding" })
  }

  for line in survey.layout.lines {
    if line.role is :running {
      anchor = view.locate(line.chain.pose_at(line.chain.length() * 0.9).point)
      found.push(Callout { anchor, words: line.name, class: "of-track" })
    }

    if line.end is :gap(gap) {
      anchor = view.locate(gap.reached.point)
      found.push(Callout { anchor, words: report.gap_size(gap), class: "of-gap" })
    }
  }

  for name, switch in survey.layout.switches {
    anchor = view.locate(switch.branch.start.point)
    found.push(Callout { anchor, words: name, class: "of-track" })
  }

  found
}

fn scale_bar(start: Point, scale: F64) -> Html {
  meters = round_length(250.0 / scale)
  end = start + vec2(meters * scale, 0.0)
  ticks = [start, end].map(at => rule(at - vec2(0.0, 5.0), at + vec2(0.0, 5.0), "ink"))
  caption = label(end + vec2(10.0, 4.0), "note", "{meters} m. North is up.")
  "{rule(start, end, "ink")}{ticks}{caption}"
}

// Returns the largest number up to `most` that's 1, 2 or 5 times a power of ten.
fn round_length(most: F64) -> F64 {
  power = F64(10).pow(most.log10().floor())
  power * if most >= 5.0 * power { 5.0 } else if most >= 2.0 * power { 2.0 } else { 1.0 }
}

expect round_length(137.0) == 100.0 and round_length(20.0) == 20.0 and round_length(999.0) == 500.0
