import ./geometry { Length, Point, segment }
import ./samples { circle }

test "the gap between circles is their distance less their radii" (
  a: Point,
  b: Point,
  r: Length,
  s: Length,
) {
  width = gaps.between(circle(a.x, a.y, r), circle(b.x, b.y, s), F64.infinity()).width
  expect (width - (F64(a.distance_squared(b)).sqrt() - F64(r + s))).abs() <= gaps.usual_precision
}

test "any gap that the search would rely on has an exact line" (first: Shape, second: Shape) {
  if gaps.between(first, second, F64.infinity()).width >= gaps.usual_precision {
    expect separating_line(first, second) is not none
  }
}

test "a line is found through a hair's breadth, and not through a graze" {
  wall = segment(Point(-1_000_000, 1), Point(1_000_000, 0))
  expect separating_line(circle(999_000, -50, 50), wall) is not none
  expect separating_line(circle(0, 0, 25), segment(Point(55, -10), Point(-25, 50))) is none
}

test "one plain line serves for everything behind it" {
  walls = [20, 30, 40].map(x => segment(Point(x, -99), Point(x, 99)))
  expect fence(circle(0, 0, 10), walls) == [Line { a: 1, b: 0, c: 11 }]
}
