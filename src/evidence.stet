// Finds the lines that show a layout to be valid. Where shapes touch there's no such line, and
// the module verify then reports the fault.
import ./gaps
import ./geometry { Line, Shape, max_coefficient }
import ./page { Page }
import ./rules { Balloon, Evidence, Part }

pub fn attach(page: Page, edit layout: [Balloon]) {
  require layout.size == page.speeches.size

  for index, speech in page.speeches {
    var obstacles = speech.panel.outline.edges()
    for face in page.faces { obstacles.append(face.edges()) }
    for earlier in layout[..index] {
      obstacles.append(Part.all.filter_map(part => earlier.shape(part)))
    }

    ellipse = fence(:ellipse(layout[index].ellipse), obstacles)
    tail = layout[index].shape(:tail).map(shape => fence(shape, obstacles))
    if layout[index].shape(:tail) is some(own_tail) { obstacles.push(own_tail) }

    // No line parts a link from the ellipse that it comes from, and none is needed.
    link = layout[index].shape(:link).map(shape => fence(shape, obstacles))
    layout[index].evidence = Evidence { ellipse, tail, link }
  }
}

// Each line hugs the shape, so that one line serves for many obstacles.
fn fence(shape: Shape, obstacles: [Shape]) -> List<Line> {
  var lines = List<Line>()
  for obstacle in obstacles {
    if lines.any(line => line.separates(shape, obstacle)) { continue }
    if separating_line(shape, obstacle) is some(line) { lines.push(line) }
  }

  lines
}

// Rounds the best direction more and more finely, to keep the numbers small enough to check by
// hand.
fn separating_line(shape: Shape, obstacle: Shape) -> Line? {
  direction = gaps.between(shape, obstacle, F64.infinity(), precision: 1e-7).direction
  var scale = 1
  while scale <= max_coefficient {
    line = hugging(shape, direction.scale(F64(scale)).map(value => value.round()))
    if line.separates(shape, obstacle) { return line }
    scale *= 2
  }

  none
}

// A line just beyond the shape. `normal` has whole components.
fn hugging(shape: Shape, normal: gaps.Vector) -> Line {
  reach = gaps.furthest(shape, normal).dot(normal)
  Line { a: gaps.rounded(normal.x), b: gaps.rounded(normal.y), c: gaps.rounded(reach) + 1 }
}
