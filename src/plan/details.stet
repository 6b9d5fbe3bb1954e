// A band for each siding and each gap, with what's too small to see in the overview.
import markup
import math { pi }
import unicode
import vectors { vec2 }
import unicode/wrapping
import ../blocking { BlockingPart }
import ../geometry { Point, Pose }
import ../layout { Gap, Layout, Line }
import ../rectangle { Rectangle }
import ../report
import ../room { Reason }
import ../siding { Siding }
import ../survey { Survey }
import ../trains { Standing }
import ../units { Meters, Span, figure }
import ./scene { Scene }
import ./shapes { Band, box, gap_marker, label, limit_marker, margin, px, rule, sheet_width }

const band_height = 176.0
const strip_width = 760.0
const strip_y = 104.0
const train_y = 86.0
const verdict_y = 159.0
const row_height = 20.0
const window_size: Point = vec2(350.0, 124.0)
const first_window: Point = vec2(840.0, 16.0)
const second_window: Point = vec2(1210.0, 16.0)

// Words that are wrapped have this many letters to a row.
const verdict_letters = 110.0
const part_letters = 90.0

// The close-ups of limits all have this many pixels to the meter.
const limit_scale = 5.5

fn heading(title: Str, class: Str, note: Str) -> List<Html> {
  [
    rule(vec2(margin, 0.0), vec2(sheet_width - margin, 0.0), "divider"),
    label(vec2(margin, 32.0), "heading {class}", title),
    label(vec2(margin, 54.0), "note", note),
  ]
}

pub fn of_siding(survey: Survey, scene: Scene, siding: Siding) -> Band {
  line = survey.layout.lines[siding.line]
  usable = siding.limits.map(limits => limits.length()) else 0
  var note = "{figure(usable)} m usable, of {figure(line.length())} m of rails"
  if line.end is :gap(gap) { note.add(", which don't meet switch {gap.switch_name}") }
  var parts = heading("{line.name}: {report.describe_capacity(siding)}", "", note)
  diagram = strip_diagram(survey, siding)
  parts.extend(diagram.parts)
  if siding.limits is some(limits) and siding.reasons is some(reasons) {
    for (corner, limit, reason, facing) in [
      (first_window, limits.start, reasons.start, 0.0),
      (second_window, limits.end, reasons.end, pi),
    ] {
      window = Window { scene, corner, focus: line.chain.pose_at(F64(limit)), scale: limit_scale }
      caption = "Limit at {figure(limit)} m, {describe_reason(reason, survey.layout)}"
      vehicles = scene.vehicles(shape => window.may_show(shape))
      parts.push(window.draw("<use href='#tracks'/>{vehicles}{outlines(scene, reason)}", caption))
      parts.push(limit_marker(window.middle(), facing))
    }
  }

  Band { height: diagram.height, parts }
}

fn describe_reason(reason: Reason, layout: Layout) -> Text {
  match reason {
    :foul(conflict) => "to clear {layout.lines[conflict.line].name}"
    :toe => "for the toe of its switch"
    :end_of_rails => "for the end of the rails"
  }
}

fn outlines(scene: Scene, reason: Reason) -> List<Html> {
  :foul(conflict) = reason else return []
  [scene.outline(conflict.parked, "ghost"), scene.outline(conflict.passing, "ghost")]
}

pub fn of_gap(scene: Scene, line: Line, gap: Gap) -> Band {
  var parts = heading(report.gap_size(gap), "bad", "{line.name} {report.describe_gap(gap)}.")

  // The gap is drawn 60 pixels long, unless the ends are almost in the same place.
  focus = Pose { ..gap.wanted, point: (gap.reached.point + gap.wanted.point) / 2.0 }
  window = Window { scene, corner: first_window, focus, scale: 60.0 / max(gap.distance(), 0.03) }
  parts.push(window.draw("<use href='#rails'/>", "The center lines at the two ends"))
  (reached, wanted) = (window.locate(gap.reached.point), window.locate(gap.wanted.point))
  parts.extend([rule(reached, wanted, "gap dashed"), gap_marker(reached), gap_marker(wanted)])
  Band { height: band_height, parts }
}

// A close-up. It's turned so that `focus` points to the right, as the strip diagram does.
type Window { scene: read Scene, corner: Point, focus: Pose, scale: F64 }

fn Window.middle(self) -> Point { @corner + window_size / 2.0 }

fn Window.may_show(self, shape: Rectangle) -> Bool {
  shape.distance_to(@focus.point) * @scale <= window_size.length() / 2.0
}

fn Window.locate(self, point: Point) -> Point {
  offset = point - @focus.point
  @middle() + vec2(@focus.forward().dot(offset), -@focus.forward().cross(offset)) * @scale
}

fn Window.draw(self, content: Html, caption: Str) -> Html {
  focus = @scene.locate(@focus.point)
  zoom = "translate({window_size.x / 2.0} {window_size.y / 2.0}) scale({@scale})"
  aim = "rotate({px(@focus.heading.to_degrees())}) translate({-focus.x} {-focus.y})"
  """
    {box(@corner, window_size, "ground")}
    <svg x="{@corner.x}" y="{@corner.y}" width="{window_size.x}" height="{window_size.y}">
    <g transform="{zoom} {aim}" stroke-width="{1.0 / @scale}">{content}</g></svg>
    {label(@corner + vec2(0.0, window_size.y + 19.0), "note", caption)}
    """
}

// The siding, straightened out. `shown` includes any of a train that's beyond the rails.
type Strip { survey: read Survey, siding: read Siding, rails: Span, shown: Span }

fn Strip.new(survey: Survey, siding: Siding) -> Strip {
  rails = Span { start: 0, end: survey.layout.lines[siding.line].length() }

  // Even rails of no length need a scale.
  var shown = Span { start: 0, end: max(rails.end, 1) }
  for standing in siding.standings {
    shown.start = min(shown.start, standing.span.start)
    shown.end = max(shown.end, standing.span.end)
  }

  Strip { survey, siding, rails, shown }
}

fn Strip.locate(self, distance: Meters, y: F64) -> Point {
  vec2(margin + strip_width * F64(distance - @shown.start) / F64(@shown.length()), y)
}

// Returns where the words begin that are about a span drawn at this height.
fn Strip.beside(self, span: Span, y: F64) -> Point { @locate(span.end, y) + vec2(8.0, 4.5) }

fn Strip.stroke(self, span: Span, class: Str, y: F64 = strip_y) -> Html {
  line = rule(@locate(span.start, y), @locate(span.end, y), class)
  "<g stroke-width='12'>{line}</g>"
}

// The band is as high as the strip and its rows need.
fn strip_diagram(survey: Survey, siding: Siding) -> Band {
  strip = Strip(survey, siding)
  trains = match siding.standings {
    [] => Layer {}
    [lone] => strip.lone_train(lone)
    else => strip.sharing_trains()
  }

  blocking = strip.blocking_parts(first_row: trains.rows)
  Band {
    height: band_height + row_height * F64(trains.rows + blocking.rows),
    parts: strip.track() + trains.parts + blocking.parts + strip.limits(),
  }
}

// Some of the diagram, and the number of rows that it adds to the band.
data Layer { parts: List<Html> = [], rows: Int = 0 }

// The added rows are below the close-ups, where words have the whole width of the sheet.
fn row_y(row: Int) -> F64 { verdict_y + row_height * F64(row + 1) }

fn Strip.track(self) -> List<Html> {
  var parts: List<Html> = [@stroke(@rails, "no-standing")]
  for span in @siding.clear.uncounted { parts.push(@stroke(span, "uncounted")) }
  if @siding.limits is some(limits) { parts.push(@stroke(limits, "usable")) }
  parts
}

// The verdict begins level with the close-ups' captions, so its first row adds nothing to the band.
// It's wrapped only if it names blocked tracks. Any other is one row, however long it is.
fn Strip.lone_train(self, standing: Standing) -> Layer {
  words = @verdict(standing)
  rows: List<Text> = if standing.blocks.is_empty() {
    [words]
  } else {
    wrapped(words, verdict_letters)
  }

  writing = labels(vec2(margin, verdict_y), verdict_class(standing), rows)
  Layer { parts: @train(standing, train_y) + writing, rows: rows.size - 1 }
}

// Each train is drawn again in a row of its own, beside its verdict. That's given its place too,
// since trains may have the same name and be too small to see.
fn Strip.sharing_trains(self) -> Layer {
  var layer = Layer {}
  for standing in @siding.standings {
    y = row_y(layer.rows)
    rows = wrapped("{report.describe_span(standing.span)}: {@verdict(standing)}", verdict_letters)
    layer.parts.append(@train(standing, train_y))
    layer.parts.append(@train(standing, y))
    layer.parts.append(labels(@beside(standing.span, y), verdict_class(standing), rows))
    layer.rows += rows.size
  }

  layer
}

fn Strip.train(self, standing: Standing, y: F64) -> List<Html> {
  locomotives = @survey.yard.fleet.locomotive.length * standing.train.locomotives
  front = @locate(standing.span.start, y - 6.0)
  coupling = @locate(standing.span.start + locomotives, front.y)
  rear = @locate(standing.span.end, front.y)
  [
    box(front, vec2(coupling.x - front.x, 12.0), "locomotive"),
    box(coupling, vec2(rear.x - coupling.x, 12.0), "car"),
  ]
}

fn Strip.verdict(self, standing: Standing) -> Text {
  train = standing.train
  consist = report.describe_consist(train.locomotives, train.cars)
  "Train {train.name} ({consist}) {report.describe_verdict(standing, @survey.layout)}"
}

fn verdict_class(standing: Standing) -> Str {
  if standing.fits() { "good" } else { "bad" }
}

// Each part is drawn again in a row of its own, beside the names of what it blocks.
fn Strip.blocking_parts(self, first_row: Int) -> Layer {
  var layer = Layer {}
  for part in @siding.blocking_parts() {
    y = row_y(first_row + layer.rows)
    rows = @part_rows(part)
    layer.parts.extend([@stroke(part.span, "blocking"), @stroke(part.span, "blocking", y)])
    layer.parts.append(labels(@beside(part.span, y), "", rows))
    layer.rows += rows.size
  }

  layer
}

fn Strip.part_rows(self, part: BlockingPart) -> List<Text> {
  place = report.describe_span(part.span)
  if part.lines.is_empty() { return [place] }
  wrapped("{place} {report.describe_blocked(part.lines, @survey.layout)}", part_letters)
}

fn Strip.limits(self) -> List<Html> {
  limits = @siding.limits else return []
  var parts = List<Html>()
  for (limit, facing) in [(limits.start, 0.0), (limits.end, pi)] {
    parts.push(rule(@locate(limit, strip_y - 32.0), @locate(limit, strip_y + 10.0), "ink"))
    parts.push(limit_marker(@locate(limit, strip_y), facing))
  }

  // The figures are kept from running off either end of the strip.
  middle = @locate(limits.start + limits.length().div(2, :down), strip_y + 26.0)
  x = middle.x.clamp(margin + 110.0, margin + strip_width - 110.0)
  parts.push(label(vec2(x, middle.y), "centered", "Stopping limits {report.describe_span(limits)}"))
  parts
}

fn wrapped(words: Str, max_letters: F64) -> List<Text> {
  wrapping.at_spaces(words, max_letters, word => F64(unicode.display_width(word)))
}

fn labels(first: Point, class: Str, rows: [Text]) -> List<Html> {
  List.filled_by(
    rows.size,
    row => label(first + vec2(0.0, row_height * F64(row)), class, rows[row]),
  )
}
