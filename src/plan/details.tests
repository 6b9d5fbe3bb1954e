import ../samples { yard_of }
import ./sheet
import ./viewer { Panel, panels }

// Returns the sheet's bands that follow the legend.
pub fn details_of(tracks: Str) -> List<Panel> {
  copy panels(sheet.draw(Survey(yard_of(tracks))))[3..]
}

pub fn words_of(panel: Panel) -> List<Text> {
  panel.marks.filter(mark => not mark.words.is_blank()).map(mark => "{mark.class}: {mark.words}")
}

test "each gap and each siding has a band, which says what was found" {
  bands = details_of(samples.faulty).map(panel => words_of(panel))
  expect bands.map(words => words[0]) == [
    "heading bad: GAP 2 m",
    "heading bad: GAP 1 m",
    "heading: Empty: 10 cars",
    "heading: Sound: 8 cars + 1 locomotive",
    "heading: Short: 0 cars (no room for 2 locomotives)",
    "heading: Tiny: 0 cars (nowhere to stand clear)",
  ]
  expect bands[1][1] == "note: Under misses switch B: it ends 1 m short."
  expect bands[3][1] == "note: 110 m usable, of 116 m of rails"
  expect bands[3][2] == "good: Train Good (8 cars + 1 locomotive) fits, with 0 m to spare"
  expect bands[5][2] == "bad: Train Lost (1 car) DOES NOT FIT: nowhere to stand clear"
}

test "no band is drawn over another" {
  var bottom = 0.0
  for panel in panels(sheet.draw(Survey(yard_of(samples.faulty)))) {
    heights = panel.marks.flat_map(mark => mark.points.map(at => at.y))
    expect heights.all(y => y >= bottom - 0.01)
    bottom = heights.max() else panic("no band is empty")
  }
}
