// A siding's strip diagram, with its limits, its trains and their verdicts, and what it blocks.
import markup
import math { pi }
import unicode
import vectors { vec2 }
import unicode/wrapping
import ../blocking { BlockingPart }
import ../geometry { Point }
import ../report
import ../siding { Siding }
import ../survey { Survey }
import ../trains { Standing }
import ../units { Meters, Span }
import ./shapes { box, label, limit_marker, margin, rule }

const strip_width = 760.0
const strip_y = 104.0
const train_y = 86.0
const verdict_y = 159.0
const row_height = 20.0

// Words that are wrapped have this many letters to a row.
const verdict_letters = 110.0
const part_letters = 90.0

// `added_height` is how much it needs below the close-ups that are beside it.
pub data Diagram { added_height: F64, parts: List<Html> }

pub fn draw(survey: Survey, siding: Siding) -> Diagram {
  strip = Strip(survey, siding)
  trains = match siding.standings {
    [] => Layer {}
    [lone] => strip.lone_train(lone)
    else => strip.sharing_trains()
  }

  blocking = strip.blocking_parts(first_row: trains.rows)
  Diagram {
    added_height: row_height * F64(trains.rows + blocking.rows),
    parts: strip.track() + trains.parts + blocking.parts + strip.limits(),
  }
}

// Some of the diagram, and the number of rows that it adds to the band.
data Layer { parts: List<Html> = [], rows: Int = 0 }

// The added rows are below the close-ups, where words have the whole width of the sheet.
fn row_y(row: Int) -> F64 { verdict_y + row_height * F64(row + 1) }

// The siding, straightened out. `shown` includes any of a train that's beyond the rails.
type Strip { survey: read Survey, siding: read Siding, rails: Span, shown: Span }

fn Strip.new(survey: Survey, siding: Siding) -> Strip {
  rails = Span { start: 0, end: survey.layout.lines[siding.line].length() }

  // Even rails of no length need a scale.
  var shown = Span { start: 0, end: max(rails.end, 1) }
  for standing in siding.standings {
    shown.start = min(shown.start, standing.span.start)
    shown.end = max(shown.end, standing.span.end)
  }

  Strip { survey, siding, rails, shown }
}

fn Strip.locate(self, distance: Meters, y: F64) -> Point {
  vec2(margin + strip_width * F64(distance - @shown.start) / F64(@shown.length()), y)
}

// Returns where the words begin that are about a span drawn at this height.
fn Strip.beside(self, span: Span, y: F64) -> Point { @locate(span.end, y) + vec2(8.0, 4.5) }

fn Strip.stroke(self, span: Span, class: Str, y: F64 = strip_y) -> Html {
  line = rule(@locate(span.start, y), @locate(span.end, y), class)
  "<g stroke-width='12'>{line}</g>"
}

fn Strip.track(self) -> List<Html> {
  var parts: List<Html> = [@stroke(@rails, "no-standing")]
  for span in @siding.clear.uncounted { parts.push(@stroke(span, "uncounted")) }
  if @siding.limits is some(limits) { parts.push(@stroke(limits, "usable")) }
  parts
}

// The verdict begins level with the close-ups' captions, so its first row adds nothing to the band.
// It's wrapped only if it names blocked tracks. Any other is one row, however long it is.
fn Strip.lone_train(self, standing: Standing) -> Layer {
  words = @verdict(standing)
  rows: List<Text> = if standing.blocks.is_empty() {
    [words]
  } else {
    wrapped(words, verdict_letters)
  }

  writing = labels(vec2(margin, verdict_y), verdict_class(standing), rows)
  Layer { parts: @train(standing, train_y) + writing, rows: rows.size - 1 }
}

// Each train is drawn again in a row of its own, beside its verdict. That's given its place too,
// since trains may have the same name and be too small to see.
fn Strip.sharing_trains(self) -> Layer {
  var layer = Layer {}
  for standing in @siding.standings {
    y = row_y(layer.rows)
    rows = wrapped("{report.describe_span(standing.span)}: {@verdict(standing)}", verdict_letters)
    layer.parts.append(@train(standing, train_y))
    layer.parts.append(@train(standing, y))
    layer.parts.append(labels(@beside(standing.span, y), verdict_class(standing), rows))
    layer.rows += rows.size
  }

  layer
}

fn Strip.train(self, standing: Standing, y: F64) -> List<Html> {
  vehicles = @survey.yard.fleet
  whole = standing.cut(vehicles)
  (locomotives, cars) = whole.split(whole.locomotives, vehicles)
  [@bar(locomotives.span, "locomotive", y), @bar(cars.span, "car", y)]
}

fn Strip.bar(self, span: Span, class: Str, y: F64) -> Html {
  corner = @locate(span.start, y - 6.0)
  box(corner, vec2(@locate(span.end, y).x - corner.x, 12.0), class)
}

fn Strip.verdict(self, standing: Standing) -> Text {
  train = standing.train
  consist = report.describe_consist(train.locomotives, train.cars)
  "Train {train.name} ({consist}) {report.describe_verdict(standing, @survey.layout)}"
}

fn verdict_class(standing: Standing) -> Str {
  if standing.fits() { "good" } else { "bad" }
}

// Each part is drawn again in a row of its own, beside the names of what it blocks.
fn Strip.blocking_parts(self, first_row: Int) -> Layer {
  var layer = Layer {}
  for part in @siding.blocking_parts() {
    y = row_y(first_row + layer.rows)
    rows = @part_rows(part)
    layer.parts.extend([@stroke(part.span, "blocking"), @stroke(part.span, "blocking", y)])
    layer.parts.append(labels(@beside(part.span, y), "", rows))
    layer.rows += rows.size
  }

  layer
}

fn Strip.part_rows(self, part: BlockingPart) -> List<Text> {
  place = report.describe_span(part.span)
  if part.lines.is_empty() { return [place] }
  wrapped("{place} {report.describe_blocked(part.lines, @survey.layout)}", part_letters)
}

fn Strip.limits(self) -> List<Html> {
  limits = @siding.limits else return []
  var parts = List<Html>()
  for (limit, facing) in [(limits.start, 0.0), (limits.end, pi)] {
    parts.push(rule(@locate(limit, strip_y - 32.0), @locate(limit, strip_y + 10.0), "ink"))
    parts.push(limit_marker(@locate(limit, strip_y), facing))
  }

  // The figures are kept from running off either end of the strip.
  middle = @locate(limits.start + limits.length().div(2, :down), strip_y + 26.0)
  x = middle.x.clamp(margin + 110.0, margin + strip_width - 110.0)
  parts.push(label(vec2(x, middle.y), "centered", "Stopping limits {report.describe_span(limits)}"))
  parts
}

fn wrapped(words: Str, max_letters: F64) -> List<Text> {
  wrapping.at_spaces(words, max_letters, word => F64(unicode.display_width(word)))
}

fn labels(first: Point, class: Str, rows: [Text]) -> List<Html> {
  List.filled_by(
    rows.size,
    row => label(first + vec2(0.0, row_height * F64(row)), class, rows[row]),
  )
}
