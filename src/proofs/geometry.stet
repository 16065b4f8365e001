part of geometry

// The test on a shape's few numbers settles the side of every spot in it.
pub proof fn all_before(shape: Shape, line: Line) {
  claim every spot: Spot {
    if shape.is_before(line) and shape.covers(spot) { spot.is_before(line) }
  } by {
    match shape {
      :ellipse(ellipse) => ellipse_before(ellipse, line, spot)
      :triangle(triangle) => triangle_before(triangle, line, spot)
      :quadrilateral(quadrilateral) => quadrilateral_before(quadrilateral, line, spot)
    }
  }
}

proof fn triangle_before(triangle: Triangle, line: Line, spot: Spot) {
  require triangle.covers(spot)
  require triangle.a.spot().is_before(line),
    triangle.b.spot().is_before(line),
    triangle.c.spot().is_before(line)
  claim spot.is_before(line)

  prove every weights: Weights {
    if triangle.blends_to(weights, spot) { spot.is_before(line) }
  } by {
    mul_monotonic(line.a * triangle.a.x + line.b * triangle.a.y, line.c - 1, weights.a)
    mul_monotonic(line.a * triangle.b.x + line.b * triangle.b.y, line.c - 1, weights.b)
    mul_monotonic(line.a * triangle.c.x + line.b * triangle.c.y, line.c - 1, weights.c)
  }
}

proof fn quadrilateral_before(corners: Quadrilateral, line: Line, spot: Spot) {
  require corners.covers(spot)
  require corners.a.spot().is_before(line),
    corners.b.spot().is_before(line),
    corners.c.spot().is_before(line),
    corners.d.spot().is_before(line)
  claim spot.is_before(line)

  prove every weights: FourWeights {
    if corners.blends_to(weights, spot) { spot.is_before(line) }
  } by {
    mul_monotonic(line.a * corners.a.x + line.b * corners.a.y, line.c - 1, weights.a)
    mul_monotonic(line.a * corners.b.x + line.b * corners.b.y, line.c - 1, weights.b)
    mul_monotonic(line.a * corners.c.x + line.b * corners.c.y, line.c - 1, weights.c)
    mul_monotonic(line.a * corners.d.x + line.b * corners.d.y, line.c - 1, weights.d)
  }
}

// Stretching the ellipse into a disc leaves a bound on a dot product.
proof fn ellipse_before(ellipse: Ellipse, line: Line, spot: Spot) {
  spec room = line.c - line.a * ellipse.center.x - line.b * ellipse.center.y

  require ellipse.covers(spot)
  require room > 0, square(room) > square(line.a * ellipse.rx) + square(line.b * ellipse.ry)

  claim spot.is_before(line)

  dx = spot.x - ellipse.center.x * spot.scale
  dy = spot.y - ellipse.center.y * spot.scale
  stretch = ellipse.rx * ellipse.ry
  dot_is_less(
    line.a * ellipse.rx,
    line.b * ellipse.ry,
    room,
    dx * ellipse.ry,
    dy * ellipse.rx,
    stretch * spot.scale,
  )
}

// The Cauchy-Schwarz inequality, for a vector shorter than `limit` and one no longer than `radius`.
proof fn dot_is_less(a: Int, b: Int, limit: Int, x: Int, y: Int, radius: Int) {
  require limit > 0, square(a) + square(b) < square(limit)
  require radius > 0, square(x) + square(y) <= square(radius)
  claim a * x + b * y < limit * radius

  // This is Lagrange's identity.
  prove square(a * x + b * y) + square(a * y - b * x)
    == (square(a) + square(b)) * (square(x) + square(y))
  prove square(a * y - b * x) >= 0

  // Each of the two lengths is within its bound.
  product_grows(square(a) + square(b), square(x) + square(y), square(limit) - 1, square(radius))

  // This is the inequality squared, so all that's left is to take the roots.
  prove square(a * x + b * y) < square(limit * radius)

  product_grows(limit * radius, limit * radius, a * x + b * y, a * x + b * y)
}

// The spot on a segment that gives these weights to its ends.
spec fn blend(from: Point, from_weight: Int, to: Point, to_weight: Int) -> Spot {
  Spot {
    x: from_weight * from.x + to_weight * to.x,
    y: from_weight * from.y + to_weight * to.y,
    scale: from_weight + to_weight,
  }
}

proof fn near_a_blend(
  point: Point,
  distance: Int,
  from: Point,
  from_weight: Int,
  to: Point,
  to_weight: Int,
) {
  require from_weight >= 0, to_weight >= 0, from_weight + to_weight > 0
  claim if point.is_within(distance, blend(from, from_weight, to, to_weight)) {
    point.is_near(distance, segment(from, to))
  }

  spot = blend(from, from_weight, to, to_weight)
  prove Triangle { a: from, b: to, c: to }.blends_to(
    Weights { a: from_weight, b: to_weight, c: 0 },
    spot,
  )
}

proof fn near_an_end(point: Point, distance: Int, from: Point, to: Point) {
  claim if point.is_within(distance, from.spot()) or point.is_within(distance, to.spot()) {
    point.is_near(distance, segment(from, to))
  }

  near_a_blend(point, distance, from, 1, to, 0)
  near_a_blend(point, distance, from, 0, to, 1)
}

// The nearest spot is the foot of the perpendicular, `along / whole` of the way down the segment.
proof fn near_the_middle(
  point: Point,
  distance: Int,
  from: Point,
  to: Point,
  along: Int,
  whole: Int,
) {
  require whole == from.distance_squared(to)
  require along == (point.x - from.x) * (to.x - from.x) + (point.y - from.y) * (to.y - from.y)
  claim if 0 < along < whole and square(turn(from, to, point)) <= square(distance) * whole {
    point.is_near(distance, segment(from, to))
  }

  area = turn(from, to, point)
  if 0 < along < whole and square(area) <= square(distance) * whole {
    foot = blend(from, whole - along, to, along)
    prove square(foot.x - point.x * whole) + square(foot.y - point.y * whole)
      == square(area) * whole
    mul_monotonic(square(area), square(distance) * whole, whole)
    near_a_blend(point, distance, from, whole - along, to, along)
  }
}

// The line meets the segment where each end is weighed by the other's distance from the line.
proof fn meets_between(from: Point, to: Point, left: Point, right: Point, first: Int, second: Int) {
  require first == turn(from, to, left), second == turn(from, to, right)
  claim if first <= 0 <= second or second <= 0 <= first {
    line_meets(from, to, segment(left, right))
  }

  if first == 0 {
    meets_at_a_blend(from, to, left, 1, right, 0)
  } else if first < 0 <= second {
    meets_at_a_blend(from, to, left, second, right, -first)
  } else if second <= 0 < first {
    meets_at_a_blend(from, to, left, -second, right, first)
  }
}

proof fn meets_at_a_blend(
  from: Point,
  to: Point,
  left: Point,
  left_weight: Int,
  right: Point,
  right_weight: Int,
) {
  require left_weight >= 0, right_weight >= 0, left_weight + right_weight > 0
  require left_weight * turn(from, to, left) + right_weight * turn(from, to, right) == 0
  claim line_meets(from, to, segment(left, right))

  spot = blend(left, left_weight, right, right_weight)
  prove Triangle { a: left, b: right, c: right }.blends_to(
    Weights { a: left_weight, b: right_weight, c: 0 },
    spot,
  )
}
