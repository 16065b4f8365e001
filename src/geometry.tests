import ./samples { circle }

type Small = Int where -8 <= it <= 8
type SmallRadius = Int where 1 <= it <= 6

test "a tangent line doesn't count as clear" {
  expect not circle(0, 0, 5).is_before(Line { a: 3, b: 4, c: 25 })
  expect circle(0, 0, 5).is_before(Line { a: 300_000_000, b: 400_000_000, c: 2_500_000_001 })
}

test "a graze is told from a miss at the largest sizes, where floats can't tell them apart" {
  shape = circle(1_000_000, 1_000_000, 3_000_000)
  tangent = Line { a: 600_000_000, b: 800_000_000, c: 4_400_000_000_000_000 }
  expect not shape.is_before(tangent)
  expect shape.is_before(Line { ..tangent, c: tangent.c + 1 })
}

test "a line separates shapes only if each is strictly on its own side" {
  line = Line { a: 1, b: 0, c: 6 }
  wall = segment(Point(7, -9), Point(7, 9))
  expect line.separates(circle(0, 0, 5), wall)
  expect not line.separates(wall, circle(0, 0, 5))
  expect not line.separates(circle(0, 0, 5), segment(Point(7, -9), Point(6, 9)))
}

test "no line separates a shape from itself" (line: Line, shape: Shape) {
  expect not line.separates(shape, shape)
}

test "an ellipse contains the ends of its axes, and nothing past them" (
  x: Small,
  y: Small,
  rx: SmallRadius,
  ry: SmallRadius,
) {
  ellipse = Ellipse { center: Point(x, y), rx, ry }
  expect ellipse.contains(Point(x + rx, y)) and ellipse.contains(Point(x, y - ry))
  expect not ellipse.contains(Point(x + rx, y + 1))
  expect not ellipse.contains(Point(x, y - ry - 1))
}

fn straddles(from: Point, to: Point, left: Point, right: Point) -> Bool {
  turn(from, to, left).sign() * turn(from, to, right).sign() < 0
}

test "a quadrilateral is convex just when its diagonals cross" (corners: [(Small, Small); 4]) {
  [a, b, c, d] = corners.map(((x, y)) => Point(x, y)) else panic("there are four corners")
  expect Quadrilateral { a, b, c, d }.is_convex()
    == (straddles(a, c, b, d) and straddles(b, d, a, c))
}

test "a tangent meets an ellipse, and a segment that stops short of it doesn't" {
  expect circle(0, 0, 5).meets(Point(-1, 7), Point(7, 1))
  expect not circle(0, 0, 5).meets(Point(-1, 7), Point(7, 2))
  expect not circle(0, 0, 5).meets(Point(6, 0), each(Point(6, 0), Point(9, 0)))

  // The second of these misses by less than a millionth of a unit.
  huge: Shape = :ellipse(Ellipse { center: Point(-999_999, 0), rx: 3_000_000, ry: 999_999 })
  expect huge.meets(Point(-1_000_000, 999_999), Point(1_000_000, 999_999))
  expect not huge.meets(Point(-1_000_000, 999_999), Point(1_000_000, 1_000_000))
}

fn lies_on(point: Point, from: Point, to: Point) -> Bool { point.reaches_segment(0, from, to) }

test "a segment meets a polygon just when it meets a side, or starts inside" (
  points: [(Small, Small); 6],
) {
  [a, b, c, d, from, to] = points.map(((x, y)) => Point(x, y)) else panic("there are six points")
  if turn(a, b, c) == 0 { return }
  var shape: Shape = :triangle(Triangle { a, b, c })
  var sides: List<(Point, Point)> = [(a, b), (b, c), (c, a)]
  corners = Quadrilateral { a, b, c, d }
  if corners.is_convex() {
    shape = :quadrilateral(corners)
    sides = [(a, b), (b, c), (c, d), (d, a)]
  }

  is_inside = sides.all(((p, q)) => turn(p, q, from).sign() == turn(a, b, c).sign())
  crosses = sides.any(((p, q)) => straddles(p, q, from, to) and straddles(from, to, p, q))
  grazes = sides.any(((p, q)) => lies_on(p, from, to) or lies_on(from, p, q) or lies_on(to, p, q))
  expect shape.meets(from, to) == (is_inside or crosses or grazes)
}
