// Exact plane geometry. As on a page, x grows to the right and y grows downward.
//
// Shapes have whole coordinates, but the claims are about every Spot in them, however fine.
import json { Json }

part proofs/geometry, proofs/contact

// These ranges keep every exact test within an i128.
pub const max_coordinate = 1_000_000
pub const max_coefficient = 1 << 30

pub type Coordinate = Int where -max_coordinate <= it <= max_coordinate
pub type Length = Int where 1 <= it <= max_coordinate
pub type Distance = Int where 0 <= it <= max_coordinate
pub type Radius = Int where 1 <= it <= 3 * max_coordinate
pub type Coefficient = Int where -max_coefficient <= it <= max_coefficient
pub type Offset = Int where -(1 << 55) <= it <= (1 << 55)

pub data Point { x: Coordinate, y: Coordinate }
pub data Ellipse { center: Point, rx: Radius, ry: Radius }
pub data Triangle { a: Point, b: Point, c: Point }
pub data Quadrilateral { a: Point, b: Point, c: Point, d: Point }

// A shape includes its boundary, so two shapes that only graze each other still share a spot.
pub type Shape = ellipse(Ellipse) | triangle(Triangle) | quadrilateral(Quadrilateral)

// The line ax + by = c. What has a lower ax + by is before it, and the rest is beyond it.
pub data Line { a: Coefficient, b: Coefficient, c: Offset }

// The whole points in a rectangle, with its sides. It's empty if a pair of sides is reversed.
pub data Bounds { left: Int, top: Int, right: Int, bottom: Int }

Ellipse is Json
Line is Json

// Files write a point as [x, y].
pub Point is StandIn {
  As = [Coordinate; 2]
  is_lossless = true
  fn stand_in(self) -> [Coordinate; 2] { [@x, @y] }
  fn from_stand_in(take value: [Coordinate; 2]) -> Point? { Point { x: value[0], y: value[1] } }
}

pub fn Point.new(x: Coordinate, y: Coordinate) -> Point { Point { x, y } }

// A segment is a triangle with two corners in the same place.
pub fn segment(from: Point, to: Point) -> Shape { :triangle(Triangle { a: from, b: to, c: to }) }

// The point (x / scale, y / scale). Its numbers have no limit, so it can be any rational point.
pub spec data Spot { x: Int, y: Int, scale: Int }
pub spec data Weights { a: Int, b: Int, c: Int }
pub spec data FourWeights { a: Int, b: Int, c: Int, d: Int }

pub spec fn Point.spot(self) -> Spot { Spot { x: @x, y: @y, scale: 1 } }

pub spec fn square(n: Int) -> Int { n * n }

// This is (dx / rx)² + (dy / ry)² <= 1, without the divisions.
pub spec fn Ellipse.covers(self, spot: Spot) -> Bool {
  dx = spot.x - @center.x * spot.scale
  dy = spot.y - @center.y * spot.scale
  spot.scale > 0 and square(dx * @ry) + square(dy * @rx) <= square(@rx * @ry * spot.scale)
}

pub spec fn Triangle.blends_to(self, weights: Weights, spot: Spot) -> Bool {
  weights.a >= 0
    and weights.b >= 0
    and weights.c >= 0
    and spot.scale == weights.a + weights.b + weights.c
    and spot.x == weights.a * @a.x + weights.b * @b.x + weights.c * @c.x
    and spot.y == weights.a * @a.y + weights.b * @b.y + weights.c * @c.y
}

// A triangle is all the weighted averages of its corners. The weights are whole, so each rational
// point of it is covered at some scale and all multiples of that, which is enough for two shapes
// that share a point to share a Spot.
pub spec fn Triangle.covers(self, spot: Spot) -> Bool {
  spot.scale > 0 and any weights: Weights { @blends_to(weights, spot) }
}

pub spec fn Quadrilateral.blends_to(self, weights: FourWeights, spot: Spot) -> Bool {
  weights.a >= 0
    and weights.b >= 0
    and weights.c >= 0
    and weights.d >= 0
    and spot.scale == weights.a + weights.b + weights.c + weights.d
    and spot.x == weights.a * @a.x + weights.b * @b.x + weights.c * @c.x + weights.d * @d.x
    and spot.y == weights.a * @a.y + weights.b * @b.y + weights.c * @c.y + weights.d * @d.y
}

// These are all the weighted averages of its corners too, so any dent in it counts as filled.
pub spec fn Quadrilateral.covers(self, spot: Spot) -> Bool {
  spot.scale > 0 and any weights: FourWeights { @blends_to(weights, spot) }
}

pub spec fn Shape.covers(self, spot: Spot) -> Bool {
  match self {
    :ellipse(ellipse) => ellipse.covers(spot)
    :triangle(triangle) => triangle.covers(spot)
    :quadrilateral(quadrilateral) => quadrilateral.covers(spot)
  }
}

pub spec fn are_apart(first: Shape, second: Shape) -> Bool {
  every spot: Spot { not (first.covers(spot) and second.covers(spot)) }
}

pub spec fn Point.is_within(self, distance: Int, spot: Spot) -> Bool {
  square(spot.x - @x * spot.scale) + square(spot.y - @y * spot.scale)
    <= square(distance * spot.scale)
}

pub spec fn Point.is_near(self, distance: Int, shape: Shape) -> Bool {
  any spot: Spot { shape.covers(spot) and @is_within(distance, spot) }
}

pub spec fn Spot.is_in_line_with(self, from: Point, to: Point) -> Bool {
  (to.x - from.x) * (@y - from.y * @scale) == (to.y - from.y) * (@x - from.x * @scale)
}

pub spec fn line_meets(from: Point, to: Point, shape: Shape) -> Bool {
  any spot: Spot { shape.covers(spot) and spot.is_in_line_with(from, to) }
}

pub spec fn Spot.is_before(self, line: Line) -> Bool { line.a * @x + line.b * @y < line.c * @scale }

// A Line whose numbers have no limit.
pub spec data Cut { a: Int, b: Int, c: Int }

pub spec fn Cut.has_before(self, spot: Spot) -> Bool { @a * spot.x + @b * spot.y < @c * spot.scale }

pub spec fn Cut.parts(self, shape: Shape, from: Point, to: Point) -> Bool {
  not @has_before(from.spot()) and not @has_before(to.spot()) and every spot: Spot {
    if shape.covers(spot) { @has_before(spot) }
  }
}

// Some line has all of the shape before it, and neither end of the segment.
pub spec fn is_cut_off(shape: Shape, from: Point, to: Point) -> Bool {
  any cut: Cut { cut.parts(shape, from, to) }
}

// The shapes of a valid layout are all like this.
pub spec fn Shape.is_solid(self) -> Bool {
  match self {
    :ellipse(_) => true
    :triangle(Triangle { a, b, c }) => turn(a, b, c) != 0
    :quadrilateral(quadrilateral) => quadrilateral.is_convex()
  }
}

pub fn squared(n: Int) -> i128 { i128(n) * n }

pub fn Point.distance_squared(self, other: Point) -> Int {
  (other.x - @x) * (other.x - @x) + (other.y - @y) * (other.y - @y)
}

// Twice the triangle's area, which is positive if its corners run clockwise.
pub fn turn(a: Point, b: Point, c: Point) -> Int {
  (b.x - a.x) * (c.y - a.y) - (b.y - a.y) * (c.x - a.x)
}

// Every corner turns the same way, so it has no dent or twist, and no three corners are in line.
pub fn Quadrilateral.is_convex(self) -> Bool {
  (at_a, at_b, at_c, at_d) =
    (turn(@d, @a, @b), turn(@a, @b, @c), turn(@b, @c, @d), turn(@c, @d, @a))
  (at_a > 0 and at_b > 0 and at_c > 0 and at_d > 0)
    or (at_a < 0 and at_b < 0 and at_c < 0 and at_d < 0)
}

// Whether some of the segment is within `distance` of this point.
pub fn Point.reaches_segment(self, distance: Distance, from: Point, to: Point) -> Bool {
  claim if result { @is_near(distance, segment(from, to)) }

  proof near_an_end(self, distance, from, to)
  if min(@distance_squared(from), @distance_squared(to)) <= distance * distance { return true }

  length_squared = from.distance_squared(to)
  along = (@x - from.x) * (to.x - from.x) + (@y - from.y) * (to.y - from.y)
  proof near_the_middle(self, distance, from, to, along, length_squared)
  0 < along < length_squared and squared(turn(from, to, self)) <= squared(distance) * length_squared
}

// Whether the endless line through `from` and `to` meets the segment between the two ends.
pub fn passes_between(from: Point, to: Point, ends: [Point; 2]) -> Bool {
  claim if result { line_meets(from, to, segment(ends[0], ends[1])) }

  (first, second) = (turn(from, to, ends[0]), turn(from, to, ends[1]))
  proof meets_between(from, to, ends[0], ends[1], first, second)
  first <= 0 <= second or second <= 0 <= first
}

pub fn Ellipse.top(self) -> Int { @center.y - @ry }
pub fn Ellipse.bottom(self) -> Int { @center.y + @ry }

pub fn Ellipse.contains(self, point: Point) -> Bool {
  claim result == @covers(point.spot())

  squared((point.x - @center.x) * @ry) + squared((point.y - @center.y) * @rx) <= squared(@rx * @ry)
}

// Whether the segment shares a point with the shape.
pub fn Shape.meets(self, from: Point, to: Point) -> Bool {
  claim if result and @is_solid() { not are_apart(self, segment(from, to)) }
  claim if not result { is_cut_off(self, from, to) }

  corners = match self {
    :ellipse(ellipse) => return ellipse.meets(from, to)
    :triangle(Triangle { a, b, c }) => Quadrilateral { a, b, c, d: c }
    :quadrilateral(quadrilateral) => quadrilateral
  }

  proof polygon_contact(self, corners, from, to)
  corners.meets(from, to)
}

// Stretch the page until the ellipse is a disc. The segment's nearest point to the center is then
// one of its ends, or the foot of the perpendicular, which is `along / whole` of the way down it.
fn Ellipse.meets(self, from: Point, to: Point) -> Bool {
  claim if result { not are_apart(:ellipse(self), segment(from, to)) }
  claim if not result { is_cut_off(:ellipse(self), from, to) }

  (dx, dy) = ((to.x - from.x) * @ry, (to.y - from.y) * @rx)
  whole = squared(dx) + squared(dy)
  along = i128((@center.x - from.x) * @ry) * dx + i128((@center.y - from.y) * @rx) * dy
  proof ellipse_contact(self, from, to, along, whole)
  @contains(from)
    or @contains(to)
    or (0 < along < whole and squared(turn(from, to, @center)) <= whole)
}

// Convex shapes that don't meet are parted by a line that runs along a side of one of them.
fn Quadrilateral.meets(self, from: Point, to: Point) -> Bool {
  not (@is_parted_along(@a, @b, from, to)
    or @is_parted_along(@b, @c, from, to)
    or @is_parted_along(@c, @d, from, to)
    or @is_parted_along(@d, @a, from, to)
    or @is_parted_along(from, to, from, to))
}

// Whether some line that's parallel to pq parts it from the segment.
fn Quadrilateral.is_parted_along(self, p: Point, q: Point, from: Point, to: Point) -> Bool {
  (a, b, c, d) = (turn(p, q, @a), turn(p, q, @b), turn(p, q, @c), turn(p, q, @d))
  (start, end) = (turn(p, q, from), turn(p, q, to))
  max(max(a, b), max(c, d)) < min(start, end) or max(start, end) < min(min(a, b), min(c, d))
}

// Some point of the shape.
pub fn Shape.anchor(self) -> Point {
  claim @covers(result.spot())

  match self {
    :ellipse(ellipse) => ellipse.center
    :triangle(triangle) => {
      prove triangle.blends_to(Weights { a: 1, b: 0, c: 0 }, triangle.a.spot())
      triangle.a
    }
    :quadrilateral(quadrilateral) => {
      prove quadrilateral.blends_to(FourWeights { a: 1, b: 0, c: 0, d: 0 }, quadrilateral.a.spot())
      quadrilateral.a
    }
  }
}

// Negative for a point that's before the line.
fn Line.excess(self, point: Point) -> Int { @a * point.x + @b * point.y - @c }

// The square of the most that ax + by differs between the ellipse's center and its rim.
fn Line.spread_squared(self, ellipse: Ellipse) -> i128 {
  squared(@a * ellipse.rx) + squared(@b * ellipse.ry)
}

pub fn Line.flipped(self) -> Line { Line { a: -@a, b: -@b, c: -@c } }

pub fn Shape.is_before(self, line: Line) -> Bool {
  match self {
    :ellipse(ellipse) => {
      excess = line.excess(ellipse.center)
      excess < 0 and squared(excess) > line.spread_squared(ellipse)
    }
    :triangle(Triangle { a, b, c }) =>
      line.excess(a) < 0 and line.excess(b) < 0 and line.excess(c) < 0
    :quadrilateral(Quadrilateral { a, b, c, d }) =>
      line.excess(a) < 0 and line.excess(b) < 0 and line.excess(c) < 0 and line.excess(d) < 0
  }
}

// Whether `near` is wholly before the line and `far` is wholly beyond it, with neither touching it.
pub fn Line.separates(self, near: Shape, far: Shape) -> Bool {
  claim if result { are_apart(near, far) }

  proof all_before(near, self)
  proof all_before(far, @flipped())
  near.is_before(self) and far.is_before(@flipped())
}

pub fn Bounds.is_empty(self) -> Bool { @left > @right or @top > @bottom }

pub fn Bounds.has(self, point: Point) -> Bool {
  @left <= point.x <= @right and @top <= point.y <= @bottom
}

pub fn Bounds.around(points: [Point]) -> Bounds {
  require not points.is_empty()
  claim every point in points { result.has(point) }

  var left: Int = points[0].x, right = left, top: Int = points[0].y, bottom = top
  for point in points {
    left = min(left, point.x)
    right = max(right, point.x)
    top = min(top, point.y)
    bottom = max(bottom, point.y)
  }

  Bounds { left, top, right, bottom }
}

pub inline fn Shape.bounds(self) -> Bounds {
  match self {
    :ellipse(Ellipse { center, rx, ry }) => Bounds {
      left: center.x - rx,
      top: center.y - ry,
      right: center.x + rx,
      bottom: center.y + ry,
    }
    :triangle(Triangle { a, b, c }) => Bounds.around([a, b, c])
    :quadrilateral(Quadrilateral { a, b, c, d }) => Bounds.around([a, b, c, d])
  }
}

// Whatever is in these bounds is at least this far from whatever is in the other.
pub fn Bounds.gap_to(self, other: Bounds) -> Int {
  max(max(other.left - @right, @left - other.right), max(other.top - @bottom, @top - other.bottom))
}
