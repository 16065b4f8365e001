part of geometry

// The test on a shape's few numbers settles the side of every spot in it.
pub proof fn all_before(shape: Shape, line: Line) {
  claim every spot: Spot {
    if shape.is_before(line) and shape.covers(spot) { spot.is_before(line) }
  } by {
    match shape {
      :ellipse(ellipse) => ellipse_before(ellipse, line, spot)
      :triangle(triangle) => triangle_before(triangle, line, spot)
    }
  }
}

proof fn triangle_before(triangle: Triangle, line: Line, spot: Spot) {
  require triangle.covers(spot)
  require triangle.a.spot().is_before(line),
    triangle.b.spot().is_before(line),
    triangle.c.spot().is_before(line)
  claim spot.is_before(line)

  prove every weights: Weights {
    if triangle.blends_to(weights, spot) { spot.is_before(line) }
  } by {
    mul_monotonic(line.a * triangle.a.x + line.b * triangle.a.y, line.c - 1, weights.a)
    mul_monotonic(line.a * triangle.b.x + line.b * triangle.b.y, line.c - 1, weights.b)
    mul_monotonic(line.a * triangle.c.x + line.b * triangle.c.y, line.c - 1, weights.c)
  }
}

// Stretching the ellipse into a disc leaves a bound on a dot product.
proof fn ellipse_before(ellipse: Ellipse, line: Line, spot: Spot) {
  spec room = line.c - line.a * ellipse.center.x - line.b * ellipse.center.y

  require ellipse.covers(spot)
  require room > 0, square(room) > square(line.a * ellipse.rx) + square(line.b * ellipse.ry)

  claim spot.is_before(line)

  dx = spot.x - ellipse.center.x * spot.scale
  dy = spot.y - ellipse.center.y * spot.scale
  stretch = ellipse.rx * ellipse.ry
  dot_is_less(
    line.a * ellipse.rx,
    line.b * ellipse.ry,
    room,
    dx * ellipse.ry,
    dy * ellipse.rx,
    stretch * spot.scale,
  )
  prove stretch * (line.a * dx + line.b * dy) < stretch * (room * spot.scale)
  prove line.a * dx + line.b * dy < room * spot.scale
}

// The Cauchy-Schwarz inequality, for a vector shorter than `limit` and one no longer than `radius`.
proof fn dot_is_less(a: Int, b: Int, limit: Int, x: Int, y: Int, radius: Int) {
  require limit > 0, square(a) + square(b) < square(limit)
  require radius > 0, square(x) + square(y) <= square(radius)
  claim a * x + b * y < limit * radius

  prove square(a * x + b * y) + square(a * y - b * x)
    == (square(a) + square(b)) * (square(x) + square(y))
  prove square(a * y - b * x) >= 0

  product_grows(square(a) + square(b), square(x) + square(y), square(limit) - 1, square(radius))
  prove square(a * x + b * y) < square(limit * radius)
  product_grows(limit * radius, limit * radius, a * x + b * y, a * x + b * y)
}
