// A band for each siding and each gap, with what's too small to see in the overview.
import markup
import vectors { vec2 }
import ../layout { Gap, Line }
import ../report
import ../siding { Siding }
import ../survey { Survey }
import ../units { figure }
import ./close_ups
import ./scene { Scene }
import ./shapes { Band, label, margin, rule, sheet_width }
import ./strips

const band_height = 176.0

fn heading(title: Str, class: Str, note: Str) -> List<Html> {
  [
    rule(vec2(margin, 0.0), vec2(sheet_width - margin, 0.0), "divider"),
    label(vec2(margin, 32.0), "heading {class}", title),
    label(vec2(margin, 54.0), "note", note),
  ]
}

pub fn of_siding(survey: Survey, scene: Scene, siding: Siding) -> Band {
  line = survey.layout.lines[siding.line]
  usable = siding.limits.map(limits => limits.length()) else 0
  var note = "{figure(usable)} m usable, of {figure(line.length())} m of rails"
  if line.end is :gap(gap) { note.add(", which don't meet switch {gap.switch_name}") }
  title = heading("{line.name}: {report.describe_capacity(siding)}", "", note)
  strip = strips.draw(survey, siding)
  Band {
    height: band_height + strip.added_height,
    parts: title + strip.parts + close_ups.of_limits(scene, survey.layout, siding),
  }
}

pub fn of_gap(scene: Scene, line: Line, gap: Gap) -> Band {
  title = heading(report.gap_size(gap), "bad", "{line.name} {report.describe_gap(gap)}.")
  Band { height: band_height, parts: title + close_ups.of_gap(scene, gap) }
}
