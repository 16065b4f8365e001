// Draws a layout as an SVG picture, with the panels and faces as guides in a group of their own.
import markup
import unicode
import ./gaps { Vector }
import ./geometry { Bounds, Ellipse, Point, segment }
import ./hollows
import ./page { OutlineWidth, Page, Speech }
import ./rules { Balloon, Link, Tail }

const margin = 10

pub fn svg(page: Page, layout: [Balloon]) -> Html {
  require layout.size == page.speeches.size
  proved require rules.is_valid(page, layout)

  var guides = List<Html>(), balloons = List<Html>()
  for panel in page.panels {
    guides.push(polygon(panel.outline.corners, "#bcd0df", "black"))
  }

  for face in page.faces { guides.push(polygon(face.corners, "#f5a555", "#b5762f")) }
  for index, speech in page.speeches {
    guides.push("<circle cx='{speech.speaker.x}' cy='{speech.speaker.y}' r='3' fill='#c0392b'/>\n")
    if speech.joined { continue }
    end = page.chain_of(index).end
    balloons.push(
      figure(index + 1, page.speeches[index..end], layout[index..end], page.style.outline_width)
    )
  }

  """
    <svg xmlns='http://www.w3.org/2000/svg' viewBox='{view_box(page)}'>
    <g id='guides'>
    {guides}</g>
    <g id='balloons' font-family='sans-serif' text-anchor='middle'>
    {balloons}</g>
    </svg>
    """
}

fn view_box(page: Page) -> Text {
  corners = page.panels.flat_map(panel => panel.outline.corners)
  if corners.is_empty() { return "0 0 {margin} {margin}" }
  Bounds { left, top, right, bottom } = Bounds.around(corners)
  "{left - margin} {top - margin} {right - left + 2 * margin} {bottom - top + 2 * margin}"
}

fn points(corners: [Point]) -> Text { corners.map(corner => "{corner.x},{corner.y}").join(" ") }

// Panels and faces may overlap in any order, so each lets the others show through.
fn polygon(corners: [Point], fill: Str, stroke: Str) -> Html {
  "<polygon points='{points(corners)}' fill='{fill}' fill-opacity='0.4' stroke='{stroke}'/>\n"
}

// All of a chain's ink is clipped to the shapes that were checked, since a face may be a hair
// outside them. So the outline lies inside their edge: each ellipse is black, under a smaller white
// one. Tails and links, the chain's necks, go between the two.
fn figure(number: Int, speeches: [Speech], chain: [Balloon], line: OutlineWidth) -> Html {
  var rims = List<Html>(), insides = List<Html>(), words = List<Html>()
  for index, balloon in chain {
    Ellipse { center, rx, ry } = balloon.ellipse
    rims.push("<ellipse cx='{center.x}' cy='{center.y}' rx='{rx}' ry='{ry}'/>")
    insides.push(
      "<ellipse cx='{center.x}' cy='{center.y}' rx='{rx - line}' ry='{ry - line}' fill='white'/>\n"
    )
    words.append(lettering(speeches[index], center))
  }

  necks = necks_of(chain)
  ink = if line == 1 { stroked(necks) } else { hollowed(necks, line) }
  title = speeches.map(speech => printable(speech.id)).join(", ")
  """
    <clipPath id='balloon-{number}'>{rims}{necks.map(silhouette)}</clipPath>
    <g clip-path='url(#balloon-{number})'><title>{title}</title>{rims}{ink}{insides}{words}</g>

    """
}

// A tail or a link, with the ellipses that it opens.
type Neck = tail(Ellipse, Tail) | link(previous: Ellipse, own: Ellipse, Link)

fn necks_of(chain: [Balloon]) -> List<Neck> {
  var necks = List<Neck>()
  for balloon in chain {
    if balloon.tail is some(tail) { necks.push(:tail(balloon.ellipse, tail)) }
  }

  for index, balloon in chain {
    if balloon.link is some(link) {
      necks.push(:link(chain[index - 1].ellipse, balloon.ellipse, link))
    }
  }

  necks
}

fn silhouette(neck: Neck) -> Html {
  corners: List<Point> = match neck {
    :tail(_, Tail { base: [p, q], tip }) => [p, tip, q]
    :link(_, _, Link { from: [p, q], to: [r, s] }) => [p, q, s, r]
  }

  "<polygon points='{points(corners)}'/>"
}

// The way to draw the thinnest line: each neck is white, with a stroke that the clip cuts in half.
fn stroked(necks: [Neck]) -> Html {
  shapes = necks.map(neck => match neck {
    :tail(ellipse, tail) => stroked_tail(ellipse, tail)
    :link(previous, own, link) => stroked_link(previous, own, link)
  })

  "\n{shapes}"
}

// A tail is painted on to the center, which opens the rim, and the inner ellipse hides the rest.
fn stroked_tail(ellipse: Ellipse, tail: Tail) -> Html {
  outlined([tail.base[0], tail.tip, tail.base[1], ellipse.center], 2.0)
}

// Like a tail, a link is painted on into its ellipses, so that the lines across its ends are
// hidden.
fn stroked_link(previous: Ellipse, own: Ellipse, link: Link) -> Html {
  Link { from: [p, q], to: [r, s] } = link
  corners = [
    on_long_axis(previous, p),
    p,
    r,
    on_long_axis(own, r),
    on_long_axis(own, s),
    s,
    q,
    on_long_axis(previous, q),
  ]

  // Half of a stroke shows. A very narrow link gets a finer one, so that a third of it stays white.
  width = gaps.between(segment(p, r), segment(q, s), 3.0).width.clamp(0.0, 3.0)
  outlined(corners, (200.0 * width / 3.0).round() / 100.0)
}

// Moves a point of the ellipse in to its long axis. In a flat ellipse, the way to the center would
// run along the rim.
fn on_long_axis(ellipse: Ellipse, point: Point) -> Point {
  Ellipse { center, rx, ry } = ellipse
  depth = min(rx, ry)
  Point(
    center.x + (point.x - center.x) * (rx - depth) / rx,
    center.y + (point.y - center.y) * (ry - depth) / ry,
  )
}

fn outlined(corners: [Point], stroke_width: F64) -> Html {
  "<polygon points='{points(corners)}' fill='white' stroke='black' stroke-width='{stroke_width}' stroke-linejoin='round'/>\n"
}

// The way to draw a thicker line, whose stroke would close up on its way through the rim: each neck
// is black, and the line is what's left of that once its white is on.
fn hollowed(necks: [Neck], line: OutlineWidth) -> Html {
  whites = necks.filter_map(neck => hollow_of(neck, line)).map(corners => white(corners))
  "{necks.map(silhouette)}\n{whites}"
}

fn hollow_of(neck: Neck, line: OutlineWidth) -> List<Vector>? {
  match neck {
    :tail(ellipse, tail) => hollows.of_tail(ellipse, tail, line)
    :link(previous, own, link) => hollows.of_link(previous, own, link, line)
  }
}

fn white(corners: [Vector]) -> Html {
  pairs = corners.map(corner => "{corner.x.to_fixed(2)},{corner.y.to_fixed(2)}")
  "<polygon points='{pairs.join(" ")}' fill='white'/>\n"
}

// A stand-in for the letterer's own type, sized by a guess at the width of a letter. A wide
// letter, as in Japanese, counts as two, or the clip would cut off the ends of its line.
fn lettering(speech: Speech, center: Point) -> List<Html> {
  lines = speech.text.lines()
  longest = lines.map(line => unicode.display_width(printable(line))).max() else return []
  leading = F64(speech.height) / F64(lines.size)
  size = min(0.85 * leading, 1.5 * F64(speech.width) / F64(max(longest, 1)))
  var rows = List<Html>()
  for row, line in lines {
    baseline = F64(center.y) - F64(speech.height) / 2.0 + leading * (F64(row) + 0.5) + 0.35 * size
    rows.push(
      "<text x='{center.x}' y='{baseline.to_fixed(1)}' font-size='{size.to_fixed(1)}'>{printable(line)}</text>"
    )
  }

  rows
}

// XML has no way to write most control characters, even escaped.
fn printable(text: Str) -> Text {
  var kept = ""
  for char in text.chars {
    kept.push_char(if Int(char) is 0..=31 | 0xfffe | 0xffff { ' ' } else { char })
  }

  kept
}
