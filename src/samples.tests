// Builds shapes for tests, and pages by way of the file format.
import ./geometry { Coordinate, Ellipse, Point, Radius, Shape }
import ./page { Page }
import ./page_file

pub fn circle(x: Coordinate, y: Coordinate, radius: Radius) -> Shape {
  :ellipse(Ellipse { center: Point(x, y), rx: radius, ry: radius })
}

pub fn rectangle(left: Int, top: Int, right: Int, bottom: Int) -> Text {
  "[[{left},{top}],[{right},{top}],[{right},{bottom}],[{left},{bottom}]]"
}

pub fn speech(id: Str, turn: Int, size: (Int, Int), speaker: (Int, Int)) -> Text {
  """
    \{"id":"{id}","turn":{turn},"width":{size.0},"height":{size.1},
    "speaker":[{speaker.0},{speaker.1}]}
    """
}

// A speech of the usual size, whose ellipse measures 142 by 72.
pub fn said(id: Str, turn: Int, speaker: (Int, Int) = (50, 50)) -> Text {
  speech(id, turn, (92, 42), speaker)
}

pub fn joined(entry: Str) -> Text { entry.replace(`"turn"`, `"joined":true,"turn"`) }

pub fn panel(corners: Str, speeches: [Text]) -> Text {
  "\{\"outline\":{corners},\"speeches\":[{speeches.join(",")}]}"
}

// `style` is JSON, so that a test can give one that's invalid.
pub fn page_text(
  panels: [Text],
  faces: [Text] = [],
  direction: Str = "left_to_right",
  style: Str? = none,
) -> Text {
  outlines = faces.map(corners => "\{\"outline\":{corners}}")
  style_field = if style is some(sizes) { "\"style\":{sizes}," } else { "" }
  """
    \{"direction":"{direction}","panels":[{panels.join(",")}],
    {style_field}"faces":[{outlines.join(",")}]}
    """
}

pub fn page_of(
  panels: [Text],
  faces: [Text] = [],
  direction: Str = "left_to_right",
  style: Str? = none,
) -> Page {
  page_file.parse(page_text(panels, faces, direction, style))
}

// A style that sets just one size.
pub fn style_of(name: Str, value: Str) -> Text { "\{\"{name}\":{value}}" }

// The sizes for a page that's four times as large as the defaults suit.
pub const print_style =
  `{"padding":16,"spacing":32,"tail_width":64,"tail_gap":48,"outline_width":8}`
