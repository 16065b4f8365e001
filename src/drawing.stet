// Draws a layout as an SVG picture, with the panels and faces as guides in a group of their own.
import markup
import unicode
import ./gaps { Vector }
import ./geometry { Bounds, Ellipse, Point, segment }
import ./hollows
import ./page { Page, Speech }
import ./rules { Balloon, Link }

const margin = 10

pub fn svg(page: Page, layout: [Balloon]) -> Html {
  require layout.size == page.speeches.size
  proved require rules.is_valid(page, layout)

  var guides = List<Html>(), balloons = List<Html>()
  for panel in page.panels {
    guides.push(polygon(panel.outline.corners, "#bcd0df", "black"))
  }

  for face in page.faces { guides.push(polygon(face.corners, "#f5a555", "#b5762f")) }
  for index, speech in page.speeches {
    guides.push("<circle cx='{speech.speaker.x}' cy='{speech.speaker.y}' r='3' fill='#c0392b'/>\n")
    if speech.joined { continue }
    end = page.chain_of(index).end
    balloons.push(figure(index + 1, page.speeches[index..end], layout[index..end]))
  }

  """
    <svg xmlns='http://www.w3.org/2000/svg' viewBox='{view_box(page)}'>
    <g id='guides'>
    {guides}</g>
    <g id='balloons' font-family='sans-serif' text-anchor='middle'>
    {balloons}</g>
    </svg>
    """
}

fn view_box(page: Page) -> Text {
  corners = page.panels.flat_map(panel => panel.outline.corners)
  if corners.is_empty() { return "0 0 {margin} {margin}" }
  Bounds { left, top, right, bottom } = Bounds.around(corners)
  "{left - margin} {top - margin} {right - left + 2 * margin} {bottom - top + 2 * margin}"
}

fn pair(point: Point) -> Text { "{point.x},{point.y}" }

// Panels and faces may overlap in any order, so each lets the others show through.
fn polygon(corners: [Point], fill: Str, stroke: Str) -> Html {
  "<polygon points='{corners.map(pair).join(" ")}' fill='{fill}' fill-opacity='0.4' stroke='{stroke}'/>\n"
}

// All of a chain's ink is clipped to the shapes that were checked, since a face may be a hair
// outside them. So the outline lies inside their edge.
fn figure(number: Int, speeches: [Speech], chain: [Balloon]) -> Html {
  var rims = List<Html>(), clips = List<Html>(), necks = List<Html>()
  var insides = List<Html>(), words = List<Html>()
  line = speeches[0].outline_width
  for index, balloon in chain {
    Ellipse { center, rx, ry } = balloon.ellipse
    rims.push("<ellipse cx='{center.x}' cy='{center.y}' rx='{rx}' ry='{ry}'/>")
    insides.push(
      "<ellipse cx='{center.x}' cy='{center.y}' rx='{rx - line}' ry='{ry - line}' fill='white'/>\n"
    )
    words.append(lettering(speeches[index], center))

    // With the thinnest line, the tail is painted on to the center, which opens the rim, and the
    // inner ellipse hides the rest. A thicker stroke would close up on its way through the rim.
    if balloon.tail is some(tail) {
      corners = "{pair(tail.base[0])} {pair(tail.tip)} {pair(tail.base[1])}"
      clips.push("<polygon points='{corners}'/>")
      if line == 1 {
        necks.push(outlined("{corners} {pair(center)}", 2.0))
      } else if hollows.of_tail(balloon.ellipse, tail, line) is some(hollow) {
        necks.push(white(hollow))
      }
    }
  }

  for index, balloon in chain {
    link = balloon.link else continue
    geometry.Quadrilateral { a, b, c, d } = link.corners()
    clips.push("<polygon points='{[a, b, c, d].map(pair).join(" ")}'/>")
    (previous, own) = (chain[index - 1].ellipse, balloon.ellipse)
    if line == 1 {
      necks.push(painted_link(previous, own, link))
    } else {
      necks.push(white(hollows.of_link(previous, own, link, line)))
    }
  }

  // A thick line is what's left of the black shapes once their white is on.
  black: [Html] = if line == 1 { [] } else { clips }
  title = speeches.map(speech => printable(speech.id)).join(", ")
  """
    <clipPath id='balloon-{number}'>{rims}{clips}</clipPath>
    <g clip-path='url(#balloon-{number})'><title>{title}</title>{rims}{black}
    {necks}{insides}{words}</g>

    """
}

// Like a tail, a link is painted on into its ellipses, so that the lines across its ends are
// hidden.
fn painted_link(previous: Ellipse, own: Ellipse, link: Link) -> Html {
  Link { from: [p, q], to: [r, s] } = link
  corners = [sunk(previous, p), p, r, sunk(own, r), sunk(own, s), s, q, sunk(previous, q)]

  // Half of a stroke shows. A very narrow link gets a finer one, so that a third of it stays white.
  width = gaps.between(segment(p, r), segment(q, s), 3.0).width.clamp(0.0, 3.0)
  outlined(corners.map(pair).join(" "), (200.0 * width / 3.0).round() / 100.0)
}

// Moves a point of the ellipse in to its long axis. In a flat ellipse, the way to the center would
// run along the rim.
fn sunk(ellipse: Ellipse, point: Point) -> Point {
  Ellipse { center, rx, ry } = ellipse
  depth = min(rx, ry)
  Point(
    center.x + (point.x - center.x) * (rx - depth) / rx,
    center.y + (point.y - center.y) * (ry - depth) / ry,
  )
}

fn outlined(corners: Str, stroke_width: F64) -> Html {
  "<polygon points='{corners}' fill='white' stroke='black' stroke-width='{stroke_width}' stroke-linejoin='round'/>\n"
}

fn white(corners: [Vector]) -> Html {
  points = corners.map(corner => "{corner.x.to_fixed(2)},{corner.y.to_fixed(2)}")
  "<polygon points='{points.join(" ")}' fill='white'/>\n"
}

// A stand-in for the letterer's own type, sized by a guess at the width of a letter. A wide
// letter, as in Japanese, counts as two, or the clip would cut off the ends of its line.
fn lettering(speech: Speech, center: Point) -> List<Html> {
  lines = speech.text.lines()
  longest = lines.map(line => unicode.display_width(printable(line))).max() else return []
  leading = F64(speech.height) / F64(lines.size)
  size = min(0.85 * leading, 1.5 * F64(speech.width) / F64(max(longest, 1)))
  var rows = List<Html>()
  for row, line in lines {
    baseline = F64(center.y) - F64(speech.height) / 2.0 + leading * (F64(row) + 0.5) + 0.35 * size
    rows.push(
      "<text x='{center.x}' y='{baseline.to_fixed(1)}' font-size='{size.to_fixed(1)}'>{printable(line)}</text>"
    )
  }

  rows
}

// XML has no way to write most control characters, even escaped.
fn printable(text: Str) -> Text {
  var kept = ""
  for char in text.chars {
    kept.push_char(if Int(char) is 0..=31 | 0xfffe | 0xffff { ' ' } else { char })
  }

  kept
}
