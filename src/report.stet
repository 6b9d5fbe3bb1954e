// Puts the results into words.
import unicode
import ./layout { Gap, Layout, Line }
import ./siding { Siding }
import ./survey { Survey }
import ./trains { Standing }
import ./units { Span, figure, to_meters }

pub fn write(survey: Survey) -> Text {
  var sections: List<Text> = ["{survey.yard.title}\n", track_table(survey.layout)]
  if not survey.sidings.is_empty() { sections.push(siding_table(survey)) }
  if not survey.yard.permits.is_empty() { sections.push(blocking_table(survey)) }
  if not survey.yard.trains.is_empty() { sections.push(train_table(survey)) }
  gaps = survey.layout.lines.filter_map(line => gap_line(line))
  if not gaps.is_empty() { sections.push(gaps.join("")) }
  sections.join("\n")
}

fn track_table(layout: Layout) -> Text {
  var rows: List<List<Text>> = [["Track", "Rails", "Adjustable straight", "End"]]
  for line in layout.lines {
    adjustable = if line.adjustable_length is some(length) { "{length} m" } else { "-" }
    rows.push([line.name, "{line.length()} m", adjustable, describe_end(line)])
  }

  unicode.format_table(rows, [:left, :right, :right])
}

fn describe_end(line: Line) -> Text {
  match line.end {
    :open => "open"
    :buffer => "buffer stop"
    :switch(_) => "closed"
    :gap(gap) => gap_size(gap)
  }
}

fn siding_table(survey: Survey) -> Text {
  var rows: List<List<Text>> = [["Siding", "Stopping limits", "Usable", "Capacity"]]
  for siding in survey.sidings {
    rows.push(stretch_row(survey, siding, siding.limits, siding.capacity))
  }

  unicode.format_table(rows, [:left, :right, :right])
}

fn blocking_table(survey: Survey) -> Text {
  var rows: List<List<Text>> = [["Siding", "Blocking nothing", "Usable", "Capacity"]]
  for siding in survey.sidings {
    if siding.may_block.is_empty() { continue }
    if siding.clear.blocking_nothing.is_empty() {
      rows.push(stretch_row(survey, siding, none, none))
    }

    for stretch in siding.clear.blocking_nothing {
      rows.push(stretch_row(survey, siding, stretch.span, stretch.capacity))
    }
  }

  unicode.format_table(rows, [:left, :right, :right])
}

fn stretch_row(survey: Survey, siding: Siding, stretch: Span?, capacity: Int?) -> List<Text> {
  [
    survey.layout.lines[siding.line].name,
    stretch.map(span => describe_span(span)) else "none",
    stretch.map(span => "{figure(span.length())} m") else "-",
    describe_room(stretch, capacity, siding.locomotives),
  ]
}

pub fn describe_span(span: Span) -> Text { "{figure(span.start)} to {figure(span.end)} m" }

pub fn describe_capacity(siding: Siding) -> Text {
  describe_room(siding.limits, siding.capacity, siding.locomotives)
}

fn describe_room(stretch: Span?, capacity: Int?, locomotives: Int) -> Text {
  if stretch is none { return "0 cars (nowhere to stand clear)" }
  cars =
    capacity else return "0 cars (no room for {locomotives.with_noun("locomotive", "locomotives")})"
  describe_consist(locomotives, cars)
}

pub fn describe_consist(locomotives: Int, cars: Int) -> Text {
  counted = cars.with_noun("car", "cars")
  if locomotives == 0 { return counted }
  "{counted} + {locomotives.with_noun("locomotive", "locomotives")}"
}

fn train_table(survey: Survey) -> Text {
  var rows: List<List<Text>> = [["Train", "Siding", "Consist", "Stands at", "Verdict"]]
  for siding in survey.sidings {
    for standing in siding.standings {
      rows.push([
        standing.train.name,
        survey.layout.lines[siding.line].name,
        describe_consist(standing.train.locomotives, standing.train.cars),
        describe_span(standing.span),
        describe_verdict(standing, survey.layout),
      ])
    }
  }

  unicode.format_table(rows, [:left, :left, :left, :right])
}

pub fn describe_blocked(lines: [Size], layout: Layout) -> Text {
  "blocks {lines.map(line => layout.lines[line].name).join(", ")}"
}

pub fn describe_verdict(standing: Standing, layout: Layout) -> Text {
  match standing.verdict {
    :fits(spare) if standing.blocks.is_empty() => "fits, with {figure(spare)} m to spare"
    :fits(spare) =>
      "fits, with {figure(spare)} m to spare; {describe_blocked(standing.blocks, layout)}"
    :too_long(excess) => "DOES NOT FIT: {figure(excess)} m too long"
    :misplaced(overrun) => "DOES NOT FIT: {figure(overrun)} m past a limit"
    :nowhere_to_stand => "DOES NOT FIT: nowhere to stand clear"
    :too_close(other_train) => "DOES NOT FIT: too close to {other_train}"
  }
}

fn gap_line(line: Line) -> Text? {
  :gap(gap) = line.end else return none
  "{line.name} {describe_gap(gap)}.\n"
}

pub fn gap_size(gap: Gap) -> Text {
  if gap.meets_in_position() { return "GAP {rounded_size(gap.angle().to_degrees())}°" }
  "GAP {figure(to_meters(gap.distance()))} m"
}

pub fn describe_gap(gap: Gap) -> Text {
  along = describe_error(gap.overshoot(), " m", "too far", "short")
  across = describe_error(gap.offset(), " m", "to the left", "to the right")
  angle = describe_error(gap.angle().to_degrees(), "°", "askew to the left", "askew to the right")
  errors = [along, across, angle].filter_map(error => error)
  "misses switch {gap.switch_name}: it ends {errors.join(", ")}"
}

// Returns none for an amount that would print as 0.
fn describe_error(amount: F64, unit: Str, if_positive: Str, if_negative: Str) -> Text? {
  size = rounded_size(amount)
  if size == 0.0 { return none }
  "{size}{unit} {if amount > 0.0 { if_positive } else { if_negative }}"
}

fn rounded_size(amount: F64) -> F64 { amount.abs().round_to(3) }
