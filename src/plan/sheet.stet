// Puts the plan together as one SVG picture.
import markup
import vectors { vec2 }
import ../fleet { Vehicle }
import ../geometry { Point }
import ../survey { Survey }
import ../units { figure }
import ../yard { Yard }
import ./details
import ./overview
import ./scene { Scene }
import ./shapes { Band, box, gap_marker, label, limit_marker, margin, px, rule, sheet_width }

const style: Html = embed "style.html"

// Only a yard that has an allow line gets this, and its row of the legend.
const blocking_style: Html = "<style>.blocking \{ stroke: #b07fd8 }</style>\n"

pub fn draw(survey: Survey) -> Text {
  drawing = Scene(survey)
  var bands: List<Band> = [
    heading(survey.yard),
    overview.draw(survey, drawing),
    legend(survey.yard),
  ]
  for line in survey.layout.lines {
    if line.end is :gap(gap) { bands.push(details.of_gap(drawing, line, gap)) }
  }

  for siding in survey.sidings { bands.push(details.of_siding(survey, drawing, siding)) }

  var groups = List<Html>(), top = 0.0
  for band in bands {
    groups.push("<g transform='translate(0 {px(top)})'>\n{band.parts}</g>\n")
    top += band.height
  }

  height = (top + margin / 2.0).ceil()
  styles: Html = if survey.yard.permits.is_empty() { style } else { "{style}{blocking_style}" }
  picture: Html = """
    <svg xmlns="http://www.w3.org/2000/svg" width="{sheet_width}" height="{height}"
      viewBox="0 0 {sheet_width} {height}">
    <title>{survey.yard.title}</title>
    {styles}{drawing.definitions(survey)}
    {box(vec2(0.0, 0.0), vec2(sheet_width, height), "paper")}{groups}</svg>

    """
  picture.xml()
}

fn heading(yard: Yard) -> Band {
  basis: List<Text> = [
    "Cars {dimensions(yard.fleet.car)}",
    "Locomotives {dimensions(yard.fleet.locomotive)}",
    "Clearance {figure(yard.clearance)} m",
    "End margin {figure(yard.end_margin)} m",
  ]
  title = label(vec2(margin, 58.0), "title", yard.title)
  Band { height: 104.0, parts: [title, label(vec2(margin, 84.0), "note", basis.join(" · "))] }
}

fn dimensions(vehicle: Vehicle) -> Text {
  size = "{figure(vehicle.length)} × {figure(vehicle.width)} m"
  "{size}, bogies {figure(vehicle.bogie_spacing)} m apart"
}

table Symbol  | class: Str    | meaning: Str {
  limit       | "limit"       | "Stopping limit"
  gap         | "gap"         | "Unjoined end"
  usable      | "usable"      | "Usable track"
  uncounted   | "uncounted"   | "Clear, not counted"
  no_standing | "no-standing" | "No standing"
  running     | "running"     | "Running track"
  car         | "car"         | "Car"
  locomotive  | "locomotive"  | "Locomotive"
  outside     | "outside"     | "Vehicle past a limit"
}

fn swatch(at: Point, class: Str) -> Html {
  "<g stroke-width='8'>{rule(at, at + vec2(26.0, 0.0), class)}</g>"
}

fn legend(yard: Yard) -> Band {
  var parts = List<Html>()
  for index, symbol in Symbol.all {
    at = vec2(margin + 170.0 * F64(index), 26.0)
    parts.push(match symbol {
      :limit => limit_marker(at + vec2(18.0, 0.0), 0.0)
      :gap => gap_marker(at + vec2(18.0, 0.0))
      :car | :locomotive | :outside => box(at - vec2(0.0, 4.0), vec2(26.0, 8.0), symbol.class)
      :usable | :uncounted | :no_standing | :running => swatch(at, symbol.class)
    })

    parts.push(label(at + vec2(34.0, 4.5), "note", symbol.meaning))
  }

  outlines = "In a close-up, the dashed outlines are a parked and a passing vehicle that just foul."
  parts.push(label(vec2(margin, 56.0), "note", outlines))
  if yard.permits.is_empty() { return Band { height: 76.0, parts } }

  meaning =
    "Usable, but a train that stands here blocks another track, as the siding is allowed to."
  at = vec2(margin, 78.0)
  parts.extend([swatch(at, "blocking"), label(at + vec2(34.0, 4.5), "note", meaning)])
  Band { height: 102.0, parts }
}
