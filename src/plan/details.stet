// A band for each siding and each gap, with what's too small to see in the overview.
import markup
import math { pi }
import unicode
import vectors { vec2 }
import unicode/wrapping
import ../blocking { BlockingPart }
import ../geometry { Point, Pose }
import ../layout { Gap, Layout, Line }
import ../rectangle { Rectangle }
import ../report
import ../room { Reason }
import ../siding { Siding }
import ../survey { Survey }
import ../trains { Standing }
import ../units { Meters, Span, figure }
import ./scene { Scene }
import ./shapes { Band, box, gap_marker, label, limit_marker, margin, px, rule, sheet_width }

const band_height = 176.0
const strip_width = 760.0
const strip_y = 104.0
const train_y = 86.0
const verdict_y = 159.0
const row_height = 20.0
const window_size: Point = vec2(350.0, 124.0)
const first_window: Point = vec2(840.0, 16.0)
const second_window: Point = vec2(1210.0, 16.0)

// The close-ups of limits all have this many pixels to the meter.
const limit_scale = 5.5

fn heading(title: Str, class: Str, note: Str) -> List<Html> {
  [
    rule(vec2(margin, 0.0), vec2(sheet_width - margin, 0.0), "divider"),
    label(vec2(margin, 32.0), "heading {class}", title),
    label(vec2(margin, 54.0), "note", note),
  ]
}

pub fn of_siding(survey: Survey, scene: Scene, siding: Siding) -> Band {
  line = survey.layout.lines[siding.line]
  usable = siding.limits.map(limits => limits.length()) else 0
  var note = "{figure(usable)} m usable, of {figure(line.length())} m of rails"
  if line.end is :gap(gap) { note.add(", which don't meet switch {gap.switch_name}") }
  var parts = heading("{line.name}: {report.describe_capacity(siding)}", "", note)
  diagram = strip_diagram(survey, siding)
  parts.extend(diagram.parts)
  if siding.limits is some(limits) and siding.reasons is some(reasons) {
    for (corner, limit, reason, facing) in [
      (first_window, limits.start, reasons.start, 0.0),
      (second_window, limits.end, reasons.end, pi),
    ] {
      window = Window { scene, corner, focus: line.chain.pose_at(F64(limit)), scale: limit_scale }
      caption = "Limit at {figure(limit)} m, {describe_reason(reason, survey.layout)}"
      vehicles = scene.vehicles(shape => window.may_show(shape))
      parts.push(window.draw("<use href='#tracks'/>{vehicles}{outlines(scene, reason)}", caption))
      parts.push(limit_marker(window.middle(), facing))
    }
  }

  Band { height: diagram.height, parts }
}

fn describe_reason(reason: Reason, layout: Layout) -> Text {
  match reason {
    :foul(conflict) => "to clear {layout.lines[conflict.line].name}"
    :toe => "for the toe of its switch"
    :end_of_rails => "for the end of the rails"
  }
}

fn outlines(scene: Scene, reason: Reason) -> List<Html> {
  :foul(conflict) = reason else return []
  [scene.outline(conflict.parked, "ghost"), scene.outline(conflict.passing, "ghost")]
}

pub fn of_gap(scene: Scene, line: Line, gap: Gap) -> Band {
  var parts = heading(report.gap_size(gap), "bad", "{line.name} {report.describe_gap(gap)}.")

  // The gap is drawn 60 pixels long, unless the ends are almost in the same place.
  focus = Pose { ..gap.wanted, point: (gap.reached.point + gap.wanted.point) / 2.0 }
  window = Window { scene, corner: first_window, focus, scale: 60.0 / max(gap.distance(), 0.03) }
  parts.push(window.draw("<use href='#rails'/>", "The center lines at the two ends"))
  (reached, wanted) = (window.locate(gap.reached.point), window.locate(gap.wanted.point))
  parts.extend([rule(reached, wanted, "gap dashed"), gap_marker(reached), gap_marker(wanted)])
  Band { height: band_height, parts }
}

// A close-up. It's turned so that `focus` points to the right, as the strip diagram does.
type Window { scene: read Scene, corner: Point, focus: Pose, scale: F64 }

fn Window.middle(self) -> Point { @corner + window_size / 2.0 }

fn Window.may_show(self, shape: Rectangle) -> Bool {
  shape.distance_to(@focus.point) * @scale <= window_size.length() / 2.0
}

fn Window.locate(self, point: Point) -> Point {
  offset = point - @focus.point
  @middle() + vec2(@focus.forward().dot(offset), -@focus.forward().cross(offset)) * @scale
}

fn Window.draw(self, content: Html, caption: Str) -> Html {
  focus = @scene.locate(@focus.point)
  zoom = "translate({window_size.x / 2.0} {window_size.y / 2.0}) scale({@scale})"
  aim = "rotate({px(@focus.heading.to_degrees())}) translate({-focus.x} {-focus.y})"
  """
    {box(@corner, window_size, "ground")}
    <svg x="{@corner.x}" y="{@corner.y}" width="{window_size.x}" height="{window_size.y}">
    <g transform="{zoom} {aim}" stroke-width="{1.0 / @scale}">{content}</g></svg>
    {label(@corner + vec2(0.0, window_size.y + 19.0), "note", caption)}
    """
}

// The siding, straightened out. `shown` includes any of a train that's beyond the rails.
type Strip { shown: Span }

fn Strip.locate(self, distance: Meters, y: F64) -> Point {
  vec2(margin + strip_width * F64(distance - @shown.start) / F64(@shown.length()), y)
}

// Returns where the words begin that are about a span drawn at this height.
fn Strip.beside(self, span: Span, y: F64) -> Point { @locate(span.end, y) + vec2(8.0, 4.5) }

fn Strip.stroke(self, span: Span, class: Str, y: F64 = strip_y) -> Html {
  line = rule(@locate(span.start, y), @locate(span.end, y), class)
  "<g stroke-width='12'>{line}</g>"
}

fn strip_diagram(survey: Survey, siding: Siding) -> Band {
  rails = Span { start: 0, end: survey.layout.lines[siding.line].length() }

  // Even rails of no length need a scale.
  var shown = Span { start: 0, end: max(rails.end, 1) }
  for standing in siding.standings {
    shown.start = min(shown.start, standing.span.start)
    shown.end = max(shown.end, standing.span.end)
  }

  strip = Strip { shown }
  var parts: List<Html> = [strip.stroke(rails, "no-standing")]
  for span in siding.clear.uncounted { parts.push(strip.stroke(span, "uncounted")) }
  if siding.limits is some(span) { parts.push(strip.stroke(span, "usable")) }
  locomotive_length = survey.yard.fleet.locomotive.length
  is_shared = siding.standings.size > 1
  var y = if is_shared { verdict_y + row_height } else { verdict_y }
  for standing in siding.standings {
    parts.append(strip.train(standing, locomotive_length, train_y))

    // Trains that share the siding are each drawn again below the close-ups, beside their verdicts.
    if is_shared { parts.append(strip.train(standing, locomotive_length, y)) }
    for row in verdict_rows(survey, standing, is_shared) {
      at = if is_shared { strip.beside(standing.span, y) } else { vec2(margin, y) }
      parts.push(label(at, if standing.fits() { "good" } else { "bad" }, row))
      y += row_height
    }
  }

  // Each part that blocks is drawn again below the close-ups, where there's room for its names.
  y = max(y, verdict_y + row_height)
  for part in siding.blocking_parts() {
    parts.extend([strip.stroke(part.span, "blocking"), strip.stroke(part.span, "blocking", y)])
    for row in part_rows(survey, part) {
      parts.push(label(strip.beside(part.span, y), "", row))
      y += row_height
    }
  }

  height = band_height + y - (verdict_y + row_height)
  limits = siding.limits else return Band { height, parts }
  for (limit, facing) in [(limits.start, 0.0), (limits.end, pi)] {
    parts.push(
      rule(strip.locate(limit, strip_y - 32.0), strip.locate(limit, strip_y + 10.0), "ink")
    )
    parts.push(limit_marker(strip.locate(limit, strip_y), facing))
  }

  // The figures are kept from running off either end of the strip.
  middle = strip.locate(limits.start + limits.length().div(2, :down), strip_y + 26.0)
  x = middle.x.clamp(margin + 110.0, margin + strip_width - 110.0)
  parts.push(label(vec2(x, middle.y), "centered", "Stopping limits {report.describe_span(limits)}"))
  Band { height, parts }
}

fn wrapped(words: Str, max_letters: F64) -> List<Text> {
  wrapping.at_spaces(words, max_letters, word => F64(unicode.display_width(word)))
}

// A long verdict mustn't run into the close-ups' captions, or off the sheet. A shared siding's
// trains are given their places, since they may have the same name and be too small to see.
fn verdict_rows(survey: Survey, standing: Standing, is_shared: Bool) -> List<Text> {
  train = standing.train
  consist = report.describe_consist(train.locomotives, train.cars)
  words = "Train {train.name} ({consist}) {report.describe_verdict(standing, survey.layout)}"
  if is_shared {
    return wrapped("{report.describe_span(standing.span)}: {words}", 110.0)
  }

  if standing.blocks.is_empty() { [words] } else { wrapped(words, 110.0) }
}

fn part_rows(survey: Survey, part: BlockingPart) -> List<Text> {
  place = report.describe_span(part.span)
  if part.lines.is_empty() { return [place] }
  wrapped("{place} {report.describe_blocked(part.lines, survey.layout)}", 90.0)
}

fn Strip.train(self, standing: Standing, locomotive_length: Meters, y: F64) -> List<Html> {
  train = standing.train
  front = @locate(standing.span.start, y - 6.0)
  coupling = @locate(standing.span.start + locomotive_length * train.locomotives, front.y)
  rear = @locate(standing.span.end, front.y)
  [
    box(front, vec2(coupling.x - front.x, 12.0), "locomotive"),
    box(coupling, vec2(rear.x - coupling.x, 12.0), "car"),
  ]
}
