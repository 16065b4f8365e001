type Small = Int where -8 <= it <= 8
type SmallRadius = Int where 1 <= it <= 6

fn circle(x: Coordinate, y: Coordinate, radius: Radius) -> Shape {
  :ellipse(Ellipse { center: Point(x, y), rx: radius, ry: radius })
}

test "a tangent line doesn't count as clear" {
  expect not circle(0, 0, 5).is_before(Line { a: 3, b: 4, c: 25 })
  expect circle(0, 0, 5).is_before(Line { a: 300_000_000, b: 400_000_000, c: 2_500_000_001 })
}

test "a graze is told from a miss at the largest sizes, where floats can't tell them apart" {
  shape = circle(1_000_000, 1_000_000, 3_000_000)
  tangent = Line { a: 600_000_000, b: 800_000_000, c: 4_400_000_000_000_000 }
  expect not shape.is_before(tangent)
  expect shape.is_before(Line { ..tangent, c: tangent.c + 1 })
}

test "a line separates shapes only if each is strictly on its own side" {
  line = Line { a: 1, b: 0, c: 6 }
  wall = segment(Point(7, -9), Point(7, 9))
  expect line.separates(circle(0, 0, 5), wall)
  expect not line.separates(wall, circle(0, 0, 5))
  expect not line.separates(circle(0, 0, 5), segment(Point(7, -9), Point(6, 9)))
}

test "no line separates a shape from itself" (line: Line, shape: Shape) {
  expect not line.separates(shape, shape)
}

test "an ellipse contains the ends of its axes, and nothing past them" (
  x: Small,
  y: Small,
  rx: SmallRadius,
  ry: SmallRadius,
) {
  ellipse = Ellipse { center: Point(x, y), rx, ry }
  expect ellipse.contains(Point(x + rx, y)) and ellipse.contains(Point(x, y - ry))
  expect not ellipse.contains(Point(x + rx, y + 1))
  expect not ellipse.contains(Point(x, y - ry - 1))
}

fn straddles(from: Point, to: Point, left: Point, right: Point) -> Bool {
  turn(from, to, left).sign() * turn(from, to, right).sign() < 0
}

test "a quadrilateral is convex just when its diagonals cross" (corners: [(Small, Small); 4]) {
  [a, b, c, d] = corners.map(((x, y)) => Point(x, y)) else panic("there are four corners")
  expect Quadrilateral { a, b, c, d }.is_convex()
    == (straddles(a, c, b, d) and straddles(b, d, a, c))
}
