// Why two spots of a shape have the same winding number, if a line parts each edge from the shape.
//
// The rays from the two spots, and the segment between them, bound a strip. No edge can cross that
// segment, so an edge enters or leaves the strip only by crossing one of the rays. The outline ends
// where it began, so it enters as often as it leaves, and the two rays' totals are equal.
part of outline

spec fn is_fenced(outline: Outline, shape: Shape, count: Int) -> Bool {
  count <= outline.corners.size and every index in 0..count {
    geometry.is_cut_off(shape, outline.corners[index], outline.corner_after(index))
  }
}

proof fn lines_fence(outline: Outline, shape: Shape, lines: [Line]) {
  require every index in 0..outline.corners.size {
    any line in lines { line.separates(shape, outline.edge(index)) }
  }

  claim every index in 0..outline.corners.size {
    geometry.is_cut_off(shape, outline.corners[index], outline.corner_after(index))
  } by {
    if lines.first_where(each_line => each_line.separates(shape, outline.edge(index)))
        is some(line) {
      geometry.line_cuts_off(shape, line, outline.corners[index], outline.corner_after(index))
    }
  }
}

spec fn Vector.minus(self, other: Vector) -> Vector { Vector { x: @x - other.x, y: @y - other.y } }
spec fn Vector.times(self, factor: Int) -> Vector { Vector { x: @x * factor, y: @y * factor } }
spec fn Vector.dot(self, other: Vector) -> Int { @x * other.x + @y * other.y }
spec fn Vector.cross(self, other: Vector) -> Int { @x * other.y - @y * other.x }

// Twice the triangle's area, with a sign for its direction.
spec fn area(a: Vector, b: Vector, c: Vector) -> Int { b.minus(a).cross(c.minus(a)) }

// Nonzero if the corner is in the strip between the rays from p and q.
spec fn in_strip(p: Vector, q: Vector, corner: Vector) -> Int {
  if p.y < corner.y <= q.y and area(p, q, corner) < 0 { return 1 }
  if q.y < corner.y <= p.y and area(p, q, corner) > 0 { return -1 }
  0
}

// The same, for two spots, which are first brought to a common scale.
spec fn in_spots_strip(p: Spot, q: Spot, corner: Point) -> Int {
  in_strip(
    magnified(p, q.scale),
    magnified(q, p.scale),
    magnified(corner.spot(), p.scale * q.scale),
  )
}

spec fn magnified(spot: Spot, factor: Int) -> Vector {
  Vector { x: spot.x * factor, y: spot.y * factor }
}

proof fn stays_on_one_side(outline: Outline, shape: Shape) {
  require is_fenced(outline, shape, outline.corners.size)
  claim every spot: Spot {
    if shape.covers(spot) {
      outline.side_of_spot(spot) == outline.side_of_spot(shape.anchor().spot())
    }
  } by {
    crossings_differ(outline, shape, spot, shape.anchor().spot(), outline.corners.size)
  }
}

proof fn crossings_differ(outline: Outline, shape: Shape, p: Spot, q: Spot, count: Int) {
  require is_fenced(outline, shape, outline.corners.size), shape.covers(p), shape.covers(q)
  require 1 <= count <= outline.corners.size
  claim outline.crossings(p, count) - outline.crossings(q, count)
    == in_spots_strip(p, q, outline.corner_after(count - 1))
      - in_spots_strip(p, q, outline.corners[0])
  decreases count

  if count > 1 { crossings_differ(outline, shape, p, q, count - 1) }
  (from, to) = (outline.corners[count - 1], outline.corner_after(count - 1))
  prove every cut: Cut {
    if cut.parts(shape, from, to) { balances(p, q, from, to) }
  } by {
    edge_between_spots(p, q, from, to, cut)
  }
}

// The edge enters or leaves the strip just as it crosses the rays.
spec fn balances(p: Spot, q: Spot, from: Point, to: Point) -> Bool {
  crossing(seen_from(p, from), seen_from(p, to)) - crossing(seen_from(q, from), seen_from(q, to))
    == in_spots_strip(p, q, to) - in_spots_strip(p, q, from)
}

proof fn edge_between_spots(p: Spot, q: Spot, from: Point, to: Point, cut: Cut) {
  require p.scale > 0, q.scale > 0, cut.has_before(p), cut.has_before(q)
  require not cut.has_before(from.spot()), not cut.has_before(to.spot())
  claim balances(p, q, from, to)

  scale = p.scale * q.scale
  (big_p, big_q) = (magnified(p, q.scale), magnified(q, p.scale))
  (a, b) = (magnified(from.spot(), scale), magnified(to.spot(), scale))
  edge_between_rays(big_p, big_q, a, b, Vector { x: cut.a, y: cut.b }, cut.c * scale)
  magnifying_keeps_crossing(
    seen_from(p, from),
    seen_from(p, to),
    q.scale,
    a.minus(big_p),
    b.minus(big_p),
  )
  magnifying_keeps_crossing(
    seen_from(q, from),
    seen_from(q, to),
    p.scale,
    a.minus(big_q),
    b.minus(big_q),
  )
}

proof fn magnifying_keeps_crossing(
  from: Vector,
  to: Vector,
  factor: Int,
  big_from: Vector,
  big_to: Vector,
) {
  require factor > 0, big_from == from.times(factor), big_to == to.times(factor)
  claim crossing(big_from, big_to) == crossing(from, to)

  sign_of_product(from.cross(to), factor * factor)
}

// The edge from a to b is parted from p and q by the line where `normal.dot` equals `level`.
proof fn edge_between_rays(p: Vector, q: Vector, a: Vector, b: Vector, normal: Vector, level: Int) {
  require normal.dot(p) < level,
    normal.dot(q) < level,
    normal.dot(a) >= level,
    normal.dot(b) >= level
  claim crossing(a.minus(p), b.minus(p)) - crossing(a.minus(q), b.minus(q))
    == in_strip(p, q, b) - in_strip(p, q, a)

  down = Vector { x: 0, y: 1 }
  areas_balance(p, q, a, b, normal, level)
  areas_balance(p, q, a, b, down, p.y)
  areas_balance(p, q, a, b, down, q.y)
  areas_balance(p, q, a, b, down, a.y)
}

spec fn product_sign(a: Int, b: Int) -> Int {
  if a == 0 or b == 0 { 0 } else if (a > 0) == (b > 0) { 1 } else { -1 }
}

spec fn can_cancel(a: Int, b: Int, c: Int, d: Int) -> Bool {
  (a > 0 or b > 0 or c > 0 or d > 0) == (a < 0 or b < 0 or c < 0 or d < 0)
}

// Weigh each of four points by the area of the other three, and they balance about any line.
proof fn areas_balance(p: Vector, q: Vector, a: Vector, b: Vector, normal: Vector, level: Int) {
  claim can_cancel(
    product_sign(area(q, a, b), normal.dot(p) - level),
    product_sign(area(p, a, b), level - normal.dot(q)),
    product_sign(area(p, q, b), normal.dot(a) - level),
    product_sign(area(p, q, a), level - normal.dot(b)),
  )

  products_cancel(
    area(q, a, b),
    normal.dot(p) - level,
    area(p, a, b),
    level - normal.dot(q),
    area(p, q, b),
    normal.dot(a) - level,
    area(p, q, a),
    level - normal.dot(b),
  )
}

proof fn products_cancel(a: Int, b: Int, c: Int, d: Int, e: Int, f: Int, g: Int, h: Int) {
  require a * b + c * d + e * f + g * h == 0
  claim can_cancel(product_sign(a, b), product_sign(c, d), product_sign(e, f), product_sign(g, h))
}

proof fn sign_of_product(a: Int, b: Int) {
  claim (a * b > 0) == (product_sign(a, b) > 0) and (a * b < 0) == (product_sign(a, b) < 0)
}

pub proof fn inside_is_bounded(outline: Outline, bounds: Bounds, spot: Spot) {
  require every corner in outline.corners { bounds.has(corner) }
  require spot.scale == 1, outline.side_of_spot(spot) == :inside
  claim bounds.left <= spot.x < bounds.right and bounds.top <= spot.y < bounds.bottom

  if not (bounds.left <= spot.x < bounds.right and bounds.top <= spot.y < bounds.bottom) {
    crossings_from_afar(outline, bounds, spot, outline.corners.size)
  }
}

// A ray from the left of the bounds meets every edge that passes its level. Others meet none.
spec fn under_ray(bounds: Bounds, spot: Spot, corner: Point) -> Int {
  if spot.x < bounds.left and corner.y > spot.y { 1 } else { 0 }
}

proof fn crossings_from_afar(outline: Outline, bounds: Bounds, spot: Spot, count: Int) {
  require every corner in outline.corners { bounds.has(corner) }
  require spot.scale == 1, 1 <= count <= outline.corners.size
  require not (bounds.left <= spot.x < bounds.right and bounds.top <= spot.y < bounds.bottom)
  claim outline.crossings(spot, count)
    == under_ray(bounds, spot, outline.corner_after(count - 1))
      - under_ray(bounds, spot, outline.corners[0])
  decreases count

  if count > 1 { crossings_from_afar(outline, bounds, spot, count - 1) }
  from = seen_from(spot, outline.corners[count - 1])
  to = seen_from(spot, outline.corner_after(count - 1))
  sign_of_product(from.x, to.y)
}
