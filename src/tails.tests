import ./samples { page_of, panel, rectangle, speech }

type Position = Int where -900 <= it <= 900
type TextSide = Int where 1 <= it <= 200

fn scene(speaker: (Int, Int), size: (Int, Int) = (92, 42)) -> Page {
  page_of(
    [panel(rectangle(-999, -999, 999, 999), [speech("a", 1, size, speaker)])],
    [rectangle(-30, -30, 30, 30)],
  )
}

fn aim(page: Page, center: Point) -> Aim {
  Target(page, page.speeches[0]).aim_from(page, page.speeches[0].ellipse_at(center))
}

test "a tail stops short of a face, a bare speaker or the panel's border" {
  expect aim(scene((0, 10)), Point(0, -200)).tail?.tip == Point(0, -36)
  expect aim(scene((0, -100)), Point(0, -200)).tail?.tip == Point(0, -106)
  expect aim(scene((2000, -200)), Point(0, -200)).tail?.tip == Point(993, -200)
}

test "a balloon that sits on its speaker has no tail" {
  expect aim(scene((200, 200)), Point(200, each(200, 160))).tail is none
}

test "wherever there's room for a tail, it's one that the check accepts" (
  x: Position,
  y: Position,
  width: TextSide,
  height: TextSide,
) {
  page = scene(each((0, 10), (30, 30), (300, 0), (1500, 0)), (width, height))
  aimed = aim(page, Point(x, y))
  if aimed.length >= 3.0 { expect aimed.tail is not none }
  if aimed.tail is some(tail) {
    expect verify.is_aimed(page, page.speeches[0], Point(x, y), tail)
  }
}

test "the narrowest tail is on target too, though its corners are rounded" (
  x: Position,
  y: Position,
  width: TextSide,
  height: TextSide,
) {
  page = Page { ..scene((0, 10), (width, height)), style: Style { tail_width: each(4, 5) } }
  if aim(page, Point(x, y)).tail is some(tail) {
    expect verify.is_aimed(page, page.speeches[0], Point(x, y), tail)
  }
}

// On so coarse a grid, a speaker is often on a corner or an edge.
type Cell = Int where -2 <= it <= 2
type GridPoint = (Cell, Cell)

// A page with a notched panel and one face. `flip` multiplies each x and y.
fn flipped_page(face: [GridPoint; 3], speaker: GridPoint, flip: (Int, Int)) -> Page {
  border: List<GridPoint> = [(-2, -2), (2, -2), (2, 2), (1, 2), (0, 0), (-1, 2), (-2, 2)]
  said = speech("a", 1, (9, 9), (100 * speaker.0 * flip.0, 100 * speaker.1 * flip.1))
  page_of([panel(flipped_outline(border, flip), [said])], [flipped_outline(face, flip)])
}

fn flipped_outline(corners: [GridPoint], flip: (Int, Int)) -> Text {
  "[{corners.map(((x, y)) => "[{100 * x * flip.0},{100 * y * flip.1}]").join(",")}]"
}

test "a tail stops at the same place on a page that's flipped over, and the check agrees" (
  face: [GridPoint; 3],
  speaker: GridPoint,
  start: GridPoint,
) {
  flip = each((-1, 1), (1, -1))
  (x, y) = (70 * start.0 + 5, 70 * start.1 + 5)
  center = Point(x * flip.0, y * flip.1)
  flipped = flipped_page(face, speaker, flip)
  expect aim(flipped, center).shortfall
    == aim(flipped_page(face, speaker, (1, 1)), Point(x, y)).shortfall
  if aim(flipped, center).tail is some(tail) {
    expect verify.is_aimed(flipped, flipped.speeches[0], center, tail)
  }
}
