import ./page { Style }
import ./samples { page_of, panel, rectangle, speech }

type Position = Int where -900 <= it <= 900
type TextSide = Int where 1 <= it <= 200

fn scene(speaker: (Int, Int), size: (Int, Int) = (92, 42)) -> Page {
  page_of(
    [panel(rectangle(-999, -999, 999, 999), [speech("a", 1, size, speaker)])],
    [rectangle(-30, -30, 30, 30)],
  )
}

fn aim(page: Page, center: Point) -> Aim {
  Target(page, page.speeches[0])
    .aim_from(page, Sizes(page.style), page.speeches[0].ellipse_at(center))
}

test "a tail stops short of a face, a bare speaker or the panel's border" {
  expect aim(scene((0, 10)), Point(0, -200)).tail?.tip == Point(0, -36)
  expect aim(scene((0, -100)), Point(0, -200)).tail?.tip == Point(0, -106)
  expect aim(scene((2000, -200)), Point(0, -200)).tail?.tip == Point(993, -200)
}

test "a balloon that sits on its speaker has no tail" {
  expect aim(scene((200, 200)), Point(200, each(200, 160))).tail is none
}

test "wherever there's room for a tail, it's one that the check accepts" (
  x: Position,
  y: Position,
  width: TextSide,
  height: TextSide,
) {
  page = scene(each((0, 10), (30, 30), (300, 0), (1500, 0)), (width, height))
  aimed = aim(page, Point(x, y))
  if aimed.length >= 3.0 { expect aimed.tail is not none }
  if aimed.tail is some(tail) {
    expect verify.is_aimed(page, page.speeches[0], Point(x, y), tail)
  }
}

test "the narrowest tail is on target too, though its corners are rounded" (
  x: Position,
  y: Position,
  width: TextSide,
  height: TextSide,
) {
  page = Page { ..scene((0, 10), (width, height)), style: Style { tail_width: each(4, 5) } }
  if aim(page, Point(x, y)).tail is some(tail) {
    expect verify.is_aimed(page, page.speeches[0], Point(x, y), tail)
  }
}

// On so coarse a grid, a speaker is often on a corner or an edge.
type Cell = Int where -2 <= it <= 2
type GridPoint = (Cell, Cell)

// A page with a notched panel and one face. `flip` multiplies each x and y.
fn flipped_page(face: [GridPoint; 3], speaker: GridPoint, flip: (Int, Int)) -> Page {
  border: List<GridPoint> = [(-2, -2), (2, -2), (2, 2), (1, 2), (0, 0), (-1, 2), (-2, 2)]
  entry = speech("a", 1, (9, 9), (100 * speaker.0 * flip.0, 100 * speaker.1 * flip.1))
  page_of([panel(flipped_outline(border, flip), [entry])], [flipped_outline(face, flip)])
}

fn flipped_outline(corners: [GridPoint], flip: (Int, Int)) -> Text {
  "[{corners.map(((x, y)) => "[{100 * x * flip.0},{100 * y * flip.1}]").join(",")}]"
}

test "a tail stops at the same place on a page that's flipped over, and the check agrees" (
  face: [GridPoint; 3],
  speaker: GridPoint,
  start: GridPoint,
) {
  flip = each((-1, 1), (1, -1))
  (x, y) = (70 * start.0 + 5, 70 * start.1 + 5)
  center = Point(x * flip.0, y * flip.1)
  flipped = flipped_page(face, speaker, flip)
  expect aim(flipped, center).shortfall
    == aim(flipped_page(face, speaker, (1, 1)), Point(x, y)).shortfall
  if aim(flipped, center).tail is some(tail) {
    expect verify.is_aimed(flipped, flipped.speeches[0], center, tail)
  }
}

test "balloons that are a few units apart have a link, about as wide as a tail's base" (
  x: Position,
  y: Position,
  sizes: [(TextSide, TextSide); 2],
) {
  page = scene((0, 10), sizes[0])
  previous = page.speeches[0].ellipse_at(Point(0, 0))
  own = scene((0, 10), sizes[1]).speeches[0].ellipse_at(Point(x, y))
  Bridge { link, length } = bridge(page, Sizes(page.style), previous, own)
  if length >= 3.0 { expect link is not none }
  if link is some(Link { from, to }) {
    wanted = min(14, min(min(previous.rx, previous.ry), min(own.rx, own.ry)))
    for [left, right] in [from, to] {
      expect (wanted - 3).pow(2) <= left.distance_squared(right) <= (wanted + 2).pow(2)
    }
  }
}

test "a link runs from rim to rim" {
  page = scene((0, 10))
  bridged = bridge(
    page,
    Sizes(page.style),
    page.speeches[0].ellipse_at(Point(100, 60)),
    page.speeches[0].ellipse_at(Point(300, 60)),
  )
  expect bridged.link
    == Link { from: [Point(169, 67), Point(169, 53)], to: [Point(231, 67), Point(231, 53)] }
  expect bridged.length.round() == 58.0
}
