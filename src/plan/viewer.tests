// Reads a plan back as a viewer would, so that tests can ask where on the sheet each thing lands.
// It knows just the SVG that the plan uses.
import vectors { vec2 }
import ../geometry { Point }

// A shape or a text, in the sheet's pixels. An arc has its middle among its points.
pub data Mark { class: Text, points: List<Point>, words: Text }

pub fn Mark.first(self) -> Point { @points[0] }
pub fn Mark.last(self) -> Point { @points[@points.size - 1] }

// A limit's marker is a triangle. This is the middle of its flat side, and the way that it points.
pub fn Mark.base(self) -> Point { (@points[0] + @points[2]) / 2.0 }
pub fn Mark.direction(self) -> Point { (@points[1] - @base()).normalize_or_zero() }

// What a close-up shows, before it's cut to its frame.
pub data Window { middle: Point, marks: List<Mark> = [] }

pub data Panel { marks: List<Mark> = [], windows: List<Window> = [] }

pub fn of_class(marks: [Mark], class: Str) -> List<Mark> {
  marks.filter(mark => mark.class == class)
}

// A tag, without its brackets, and the text that follows it.
data Tag { source: Text, words: Text }

fn Tag.name(self) -> Str { @source.words().first() else "" }
fn Tag.is_end(self) -> Bool { @source.starts_with("/") }
fn Tag.has_content(self) -> Bool { not @is_end() and not @source.ends_with("/") }

fn Tag.attribute(self, name: Str) -> Str {
  (_, rest) = @source.cut_text(" {name}='")
  (rest else "").cut('\'').0
}

fn Tag.pair(self, x: Str, y: Str) -> Point { vec2(number(@attribute(x)), number(@attribute(y))) }

fn number(text: Str) -> F64 { text.to_float() else panic("'{text}' isn't a number") }

fn point(text: Str) -> Point {
  (x, y) = text.cut(',')
  vec2(number(x), number(y else ""))
}

// `unit` is where a step of 1 along x leads, which gives both the scale and the rotation.
data Frame { origin: Point = vec2(0.0, 0.0), unit: Point = vec2(1.0, 0.0) }

fn Frame.place(self, at: Point) -> Point { @origin + at.rotate(@unit) }

fn Frame.transformed(self, transform: Str) -> Frame {
  var frame = self
  for step in transform.split(')') {
    (name, some(values)) = step.trim().cut('(') else continue
    match name {
      "translate" => frame.origin = frame.place(point(values.replace(" ", ",")))
      "scale" => frame.unit = frame.unit * number(values)
      "rotate" => {
        angle = number(values).to_radians()
        frame.unit = frame.unit.rotate(vec2(angle.cos(), angle.sin()))
      }
      else => panic("{name} isn't a known transform")
    }
  }

  frame
}

fn path_points(path: Str) -> List<Point> {
  words = path.words().list()
  var points = List<Point>(), at = 0
  while at < words.size and words[at] != "Z" {
    if words[at].starts_with("A") {
      (from, to) = (points[points.size - 1], point(words[at + 4]))
      radius = point(words[at][1..]).x
      bulge = radius - (radius * radius - (to - from).length_squared() / 4.0).sqrt()
      side = if words[at + 3] == "1" { -1.0 } else { 1.0 }
      outward = (to - from).perpendicular().normalize_or_zero() * side
      points.extend([(from + to) / 2.0 + outward * bulge, to])
      at += 5
    } else {
      points.push(point(words[at][1..]))
      at += 1
    }
  }

  points
}

fn Tag.points(self) -> List<Point> {
  match @name() {
    "path" => path_points(@attribute("d"))
    "polygon" => @attribute("points").words().map(word => point(word))
    "circle" => [@pair("cx", "cy")]
    "text" => [@pair("x", "y")]
    "rect" => [@pair("x", "y"), @pair("x", "y") + @pair("width", "height")]
    else => []
  }
}

// Paints the element that begins at `index`, and returns the index that follows it.
fn paint(tags: [Tag], index: Int, outer: Frame, edit panel: Panel) -> Int {
  tag = tags[index]
  frame = outer.transformed(tag.attribute("transform"))
  points = tag.points().map(at => frame.place(at))
  if not points.is_empty() {
    panel.marks.push(Mark { class: tag.attribute("class").trim(), points, words: tag.words })
  }

  if tag.name() == "use" {
    used = tags.find_where(other => "#{other.attribute("id")}" == tag.attribute("href"))
    _ = paint(tags, used else panic("nothing has that id"), frame, edit panel)
  }

  if not tag.has_content() { return index + 1 }
  var next = index + 1
  if tag.name() == "svg" {
    corner = frame.place(tag.pair("x", "y"))
    var inside = Panel {}
    while not tags[next].is_end() {
      next = paint(tags, next, Frame { origin: corner }, edit inside)
    }

    panel.windows.push(Window {
      middle: corner + tag.pair("width", "height") / 2.0,
      marks: inside.marks,
    })
  }

  while not tags[next].is_end() { next = paint(tags, next, frame, edit panel) }
  next + 1
}

// Returns the bands of the sheet, from the top.
pub fn panels(svg: Str) -> List<Panel> {
  tags = svg.replace("\"", "'").replace("\n", " ").split('<').filter_map(piece => {
    (source, words) = piece.cut('>')
    some(Tag { source, words: try words })
  })

  var found = List<Panel>(), next = 1
  while not tags[next].is_end() {
    is_band = tags[next].name() == "g"
    var panel = Panel {}
    next = paint(tags, next, Frame {}, edit panel)
    if is_band { found.push(panel) }
  }

  found
}
