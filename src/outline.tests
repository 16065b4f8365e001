import math { pi }
import ./geometry { Coordinate }
import ./samples { circle }

fn outline_of(corners: [(Coordinate, Coordinate)]) -> Outline {
  Outline { corners: corners.map(((x, y)) => Point(x, y)) }
}

// The four sides of a square around (x, y).
fn fence(x: Coordinate, y: Coordinate, reach: Coordinate) -> List<Line> {
  [
    Line { a: 1, b: 0, c: x + reach },
    Line { a: -1, b: 0, c: reach - x },
    Line { a: 0, b: 1, c: y + reach },
    Line { a: 0, b: -1, c: reach - y },
  ]
}

fn cup() -> Outline {
  outline_of([(0, 0), (20, 0), (20, 40), (40, 40), (40, 0), (60, 0), (60, 60), (0, 60)])
}

test "the hollow of a concave outline is outside it, whichever way it runs" {
  var outline = cup()
  if each(false, true) { outline = Outline { corners: outline.corners.reversed() } }
  expect outline.confirms_side(:outside, circle(30, 20, 8), fence(30, 20, 9))
  expect outline.confirms_side(:inside, circle(10, 40, 8), fence(10, 40, 9))
}

test "a shape that meets no edge can still be on the wrong side" {
  expect not cup().confirms_side(:outside, circle(10, 40, 8), fence(10, 40, 9))
  expect not cup().confirms_side(:inside, circle(30, 20, 8), fence(30, 20, 9))
}

test "a shape that grazes an outline, or swallows it, is on neither side" {
  side = each(Side.all)
  expect not cup().confirms_side(side, circle(30, 20, 10), fence(30, 20, each(9, 10, 11)))
  expect not cup().confirms_side(side, circle(30, 20, 99), fence(30, 20, 100))
}

test "the middle of a star that's drawn in one stroke is inside it" {
  star = outline_of([(50, 0), (80, 100), (0, 35), (100, 35), (20, 100)])
  expect star.side_of(Point(50, 50)) == :inside
}

type Small = Int where -6 <= it <= 6

// The claims take "inside" from a count of crossings, so this tries that against another
// definition.
test "a point is inside just when a walk along the outline turns all the way around it" (
  first: [(Small, Small); 3],
  rest: List<(Small, Small)>,
) {
  var corners = first.map(((x, y)) => Point(x, y))
  for (x, y) in rest.first_items(6) { corners.push(Point(x, y)) }
  for x in -7..=7 {
    for y in -7..=7 {
      angle = angle_around(Point(x, y), corners) else continue
      expect (Outline { corners }.side_of(Point(x, y)) == :inside) == (angle.abs() > pi)
    }
  }
}

// Returns none if the walk passes through the point.
fn angle_around(point: Point, corners: [Point]) -> F64? {
  var angle = 0.0
  for index, from in corners {
    to = corners[(index + 1) % corners.size]
    cross = (from.x - point.x) * (to.y - point.y) - (from.y - point.y) * (to.x - point.x)
    dot = (from.x - point.x) * (to.x - point.x) + (from.y - point.y) * (to.y - point.y)
    if cross == 0 and dot <= 0 { return none }
    angle += F64(cross).atan2(F64(dot))
  }

  angle
}

test "a shape touches an outline that it grazes, swallows or lies in, and not from its hollow" {
  expect cup().is_touched_by(each(circle(30, 20, 10), circle(30, 20, 99), circle(10, 40, 8)))
  expect not cup().is_touched_by(each(circle(30, 20, 9), circle(66, 66, 8)))
}

test "an outline's area leaves out its hollow, whichever way it runs" {
  expect cup().double_area() == 2 * (60 * 60 - 20 * 40)
  expect Outline { corners: cup().corners.reversed() }.double_area() == cup().double_area()
}
