// Marks that several parts of the sheet use. Their positions are in pixels.
import markup
import ../geometry { Point }

pub const sheet_width = 1600.0
pub const margin = 40.0

pub fn px(length: F64) -> F64 { length.round_to(2) }

pub fn label(at: Point, class: Str, words: Str) -> Html {
  "<text class='{class}' x='{px(at.x)}' y='{px(at.y)}'>{words}</text>\n"
}

pub fn box(corner: Point, size: Point, class: Str) -> Html {
  """
    <rect class="{class}" x="{px(corner.x)}" y="{px(corner.y)}"
      width="{px(size.x)}" height="{px(size.y)}"/>

    """
}

pub fn rule(from: Point, to: Point, class: Str) -> Html {
  "<path class='{class}' d='M{px(from.x)},{px(from.y)} L{px(to.x)},{px(to.y)}'/>\n"
}

// The flat side of this triangle is on the limit, and it points into the usable track.
pub fn limit_marker(at: Point, heading: F64) -> Html {
  placing = "translate({px(at.x)} {px(at.y)}) rotate({px(-heading.to_degrees())})"
  "<path class='limit' transform='{placing}' d='M0,-5 L8,0 L0,5 Z'/>\n"
}

pub fn gap_marker(at: Point) -> Html {
  "<circle class='gap' cx='{px(at.x)}' cy='{px(at.y)}' r='7'/>\n"
}

// A band across the sheet. Its markup has y = 0 at its own top.
pub data Band { height: F64, parts: List<Html> }
