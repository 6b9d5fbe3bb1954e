// Tracks lie too close together to write on, so their labels stand in rows beside the yard, and a
// line leads from each to its place.
import markup
import unicode
import vectors { vec2 }
import ../geometry { Point }
import ./shapes { box, label, margin, px, rule, sheet_width }

const row_height = 28.0
const tag_height = 22.0
const spacing = 6.0

pub data Callout { anchor: Point, words: Text, class: Text }

// Row 0 is the nearest to the yard.
pub data Tag { callout: Callout, left: F64, width: F64, row: Size }

// Puts each callout in the nearest row where it doesn't touch another. Short ones go first, so
// that the long ones hide few lines.
pub fn arrange(callouts: [Callout]) -> List<Tag> {
  var rows = List<List<Tag>>()
  for callout in callouts.sorted_by(callout => callout.words.size) {
    // The viewer chooses the font, so this is a generous guess.
    width = 14.0 + 7.2 * F64(unicode.display_width(callout.words))
    left = max(
      margin + spacing,
      min(callout.anchor.x - width / 2.0, sheet_width - margin - spacing - width),
    )
    row = rows.find_where(tags => tags.all(tag => tag.is_apart_from(left, width))) else rows.size
    if row == rows.size { rows.push([]) }
    rows[row].push(Tag { callout, left, width, row })
  }

  rows.flat_map(tags => tags)
}

fn Tag.is_apart_from(self, left: F64, width: F64) -> Bool {
  @left + @width + spacing <= left or left + width + spacing <= @left
}

pub fn height(tags: [Tag]) -> F64 { row_height * F64(tags.map(tag => tag.row + 1).max() else 0) }

// The rows begin at y = `edge`, and go away from y = 0. The lines pass behind all of the tags.
pub fn draw(tags: [Tag], edge: F64) -> List<Html> {
  var leaders = List<Html>(), faces = List<Html>()
  for tag in tags {
    Callout { anchor, words, class } = tag.callout
    y = edge + edge.sign() * (row_height * F64(tag.row + 1) - tag_height / 2.0)
    leaders.push(rule(anchor, vec2(anchor.x, y), "leader"))
    leaders.push("<circle class='anchor' cx='{px(anchor.x)}' cy='{px(anchor.y)}' r='2.5'/>\n")
    frame = box(vec2(tag.left, y - tag_height / 2.0), vec2(tag.width, tag_height), "tag")
    writing = label(vec2(tag.left + tag.width / 2.0, y + 4.5), "centered", words)
    faces.push("<g class='{class}'>{frame}{writing}</g>")
  }

  leaders + faces
}

type Column = Int where 70 <= it <= 1530
type Letters = Int where 1 <= it <= 60

test "every callout gets a tag on the sheet, and no two overlap" (wanted: List<(Column, Letters)>) {
  tags = arrange(wanted.map(((x, letters)) => {
    Callout { anchor: vec2(F64(x), 0.0), words: "x".repeat(letters), class: "" }
  }))

  expect tags.size == wanted.size
  for index, tag in tags {
    expect tag.left >= margin and tag.left + tag.width <= sheet_width - margin
    expect tags[..index].all(
      other => other.row != tag.row
        or other.left + other.width < tag.left
        or tag.left + tag.width < other.left
    )
  }
}
