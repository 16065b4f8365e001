// Why `Shape.meets` is exact: it either finds a spot that the shape shares with the segment, or
// there's a line between them.
part of geometry

pub proof fn line_cuts_off(shape: Shape, line: Line, from: Point, to: Point) {
  require shape.is_before(line), not from.spot().is_before(line), not to.spot().is_before(line)
  claim is_cut_off(shape, from, to)

  all_before(shape, line)
  prove Cut { a: line.a, b: line.b, c: line.c }.parts(shape, from, to)
}

pub proof fn cut_off_is_apart(shape: Shape, from: Point, to: Point) {
  require is_cut_off(shape, from, to)
  claim are_apart(shape, segment(from, to))

  prove every cut: Cut {
    if cut.parts(shape, from, to) { are_apart(shape, segment(from, to)) }
  } by {
    all_beyond(cut, from, to)
  }
}

proof fn all_beyond(cut: Cut, from: Point, to: Point) {
  require not cut.has_before(from.spot()), not cut.has_before(to.spot())
  claim every spot: Spot {
    if segment(from, to).covers(spot) { not cut.has_before(spot) }
  } by {
    prove every weights: Weights {
      if Triangle { a: from, b: to, c: to }.blends_to(weights, spot) { not cut.has_before(spot) }
    } by {
      mul_monotonic(cut.c, cut.a * from.x + cut.b * from.y, weights.a)
      mul_monotonic(cut.c, cut.a * to.x + cut.b * to.y, weights.b + weights.c)
    }
  }
}

proof fn shares_a_blend(shape: Shape, from: Point, from_weight: Int, to: Point, to_weight: Int) {
  require from_weight >= 0, to_weight >= 0
  claim if shape.covers(blend(from, from_weight, to, to_weight)) {
    not are_apart(shape, segment(from, to))
  }

  spot = blend(from, from_weight, to, to_weight)
  prove Triangle { a: from, b: to, c: to }.blends_to(
    Weights { a: from_weight, b: to_weight, c: 0 },
    spot,
  )
}

// The line that's parallel to pq, and goes through `through`. Lower turns from pq are before it.
spec fn parallel(p: Point, q: Point, through: Point) -> Line {
  Line { a: p.y - q.y, b: q.x - p.x, c: (p.y - q.y) * through.x + (q.x - p.x) * through.y }
}

// The dot product of the steps from `origin` to p and to q, once the ellipse is stretched to a
// disc.
spec fn Ellipse.dot(self, origin: Point, p: Point, q: Point) -> Int {
  (p.x - origin.x) * @ry * ((q.x - origin.x) * @ry)
    + (p.y - origin.y) * @rx * ((q.y - origin.y) * @rx)
}

proof fn ellipse_contact(ellipse: Ellipse, from: Point, to: Point, along: Int, whole: Int) {
  spec shape = Shape.ellipse(ellipse)
  spec meets = ellipse.covers(from.spot())
    or ellipse.covers(to.spot())
    or (0 < along < whole and square(turn(from, to, ellipse.center)) <= whole)

  require along == ellipse.dot(from, ellipse.center, to), whole == ellipse.dot(from, to, to)

  claim if meets { not are_apart(shape, segment(from, to)) } else { is_cut_off(shape, from, to) }

  if ellipse.covers(from.spot()) {
    shares_a_blend(shape, from, 1, to, 0)
  } else if ellipse.covers(to.spot()) {
    shares_a_blend(shape, from, 0, to, 1)
  } else if along <= 0 {
    end_is_nearest(ellipse, from, to)
  } else if along >= whole {
    prove ellipse.dot(to, ellipse.center, from) == whole - along
    end_is_nearest(ellipse, to, from)  // This is the case above, seen from the other end.
  } else if meets {
    foot_is_covered(ellipse, from, to, along, whole)
    shares_a_blend(shape, from, whole - along, to, along)  // The foot is the shared spot.
  } else {
    line_misses(ellipse, parallel(from, to, from), from, to)
  }
}

proof fn line_misses(ellipse: Ellipse, line: Line, from: Point, to: Point) {
  require line.excess(from) == 0, line.excess(to) == 0
  require square(line.excess(ellipse.center)) > line.spread_squared(ellipse)
  claim is_cut_off(:ellipse(ellipse), from, to)

  facing = if line.excess(ellipse.center) < 0 { line } else { line.flipped() }
  line_cuts_off(:ellipse(ellipse), facing, from, to)
}

proof fn foot_is_covered(ellipse: Ellipse, from: Point, to: Point, along: Int, whole: Int) {
  spec area = turn(from, to, ellipse.center)
  spec foot = blend(from, whole - along, to, along)

  require along == ellipse.dot(from, ellipse.center, to), whole == ellipse.dot(from, to, to)
  require whole > 0, square(area) <= whole

  claim ellipse.covers(foot)

  Ellipse { center, rx, ry } = ellipse
  (x, y) = ((center.x - from.x) * ry, (center.y - from.y) * rx)
  (dx, dy) = ((to.x - from.x) * ry, (to.y - from.y) * rx)
  prove (foot.x - center.x * whole) * ry == along * dx - whole * x
  prove (foot.y - center.y * whole) * rx == along * dy - whole * y
  prove dx * y - dy * x == area * (rx * ry)
  foot_is_within(x, y, dx, dy, along, whole, area, rx * ry)
}

proof fn foot_is_within(
  x: Int,
  y: Int,
  dx: Int,
  dy: Int,
  along: Int,
  whole: Int,
  area: Int,
  radius: Int,
) {
  require along == x * dx + y * dy, whole == dx * dx + dy * dy
  require dx * y - dy * x == area * radius, square(area) <= whole
  claim square(along * dx - whole * x) + square(along * dy - whole * y) <= square(radius * whole)

  mul_monotonic(square(area), whole, square(radius) * whole)
}

// The cut goes through the near end, square to the stretched step from the center.
proof fn end_is_nearest(ellipse: Ellipse, near: Point, far: Point) {
  require not ellipse.covers(near.spot()), ellipse.dot(near, ellipse.center, far) <= 0
  claim is_cut_off(:ellipse(ellipse), near, far) and is_cut_off(:ellipse(ellipse), far, near)

  Ellipse { center, rx, ry } = ellipse
  (x, y) = ((near.x - center.x) * ry, (near.y - center.y) * rx)
  cut = Cut { a: x * ry, b: y * rx, c: x * ry * near.x + y * rx * near.y }
  prove every spot: Spot {
    if ellipse.covers(spot) { cut.has_before(spot) }
  } by {
    falls_short(
      x,
      y,
      (spot.x - center.x * spot.scale) * ry,
      (spot.y - center.y * spot.scale) * rx,
      rx * ry,
      spot.scale,
    )
  }
}

// A spot in a disc is less far along (x, y) than that point itself, which is outside it.
proof fn falls_short(x: Int, y: Int, spot_x: Int, spot_y: Int, radius: Int, scale: Int) {
  require square(x) + square(y) > square(radius)
  require scale > 0, square(spot_x) + square(spot_y) <= square(radius * scale)
  claim x * spot_x + y * spot_y < (square(x) + square(y)) * scale

  prove square(x * scale - spot_x) + square(y * scale - spot_y) >= 0

  mul_monotonic(square(radius) + 1, square(x) + square(y), square(scale))
}

proof fn parted_is_cut_off(
  shape: Shape,
  corners: Quadrilateral,
  p: Point,
  q: Point,
  from: Point,
  to: Point,
) {
  require corners.stands_for(shape)
  claim if corners.is_parted_along(p, q, from, to) { is_cut_off(shape, from, to) }

  if corners.is_parted_along(p, q, from, to) {
    (lower, higher) = if turn(p, q, from) < turn(p, q, to) { (from, to) } else { (to, from) }
    if turn(p, q, corners.a) < turn(p, q, from) {
      line_cuts_off(shape, parallel(p, q, lower), from, to)
    } else {
      line_cuts_off(shape, parallel(q, p, higher), from, to)
    }
  }
}

spec fn Quadrilateral.stands_for(self, shape: Shape) -> Bool {
  shape == :quadrilateral(self)
    or (@d == @c and shape == :triangle(Triangle { a: @a, b: @b, c: @c }))
}

proof fn polygon_contact(shape: Shape, corners: Quadrilateral, from: Point, to: Point) {
  require corners.stands_for(shape)
  claim if not corners.meets(from, to) { is_cut_off(shape, from, to) }
  claim if corners.meets(from, to) and shape.is_solid() { not are_apart(shape, segment(from, to)) }

  Quadrilateral { a, b, c, d } = corners
  if not corners.meets(from, to) {
    parted_is_cut_off(shape, corners, a, b, from, to)
    parted_is_cut_off(shape, corners, b, c, from, to)
    parted_is_cut_off(shape, corners, c, d, from, to)
    parted_is_cut_off(shape, corners, d, a, from, to)
    parted_is_cut_off(shape, corners, from, to, from, to)
  } else if shape.is_solid() {
    unparted_shares_a_spot(shape, corners, turn(a, b, c).sign(), from, to)
  }
}

// `way` is 1 for a polygon that runs clockwise, and -1 for one that doesn't. This is positive if
// the blend of `from` and `to` is on the inner side of pq.
spec fn depth(way: Int, p: Point, q: Point, from: Point, s: Int, to: Point, t: Int) -> Int {
  s * (way * turn(p, q, from)) + t * (way * turn(p, q, to))
}

// The segment's line crosses the polygon, between the two corners that are furthest from it. That
// crossing is within every side, and so is the spot of the segment that's nearest to it.
proof fn unparted_shares_a_spot(
  shape: Shape,
  corners: Quadrilateral,
  way: Int,
  from: Point,
  to: Point,
) {
  require corners.stands_for(shape), shape.is_solid(), corners.meets(from, to)
  require way == turn(corners.a, corners.b, corners.c).sign()
  claim not are_apart(shape, segment(from, to))

  Quadrilateral { a, b, c, d } = corners
  p = lower(from, to, lower(from, to, a, b), lower(from, to, c, d))
  q = lower(to, from, lower(to, from, a, b), lower(to, from, c, d))
  not_all_in_line(a, b, c, from, to)
  prove turn(from, to, p) <= 0 <= turn(from, to, q)
  prove from == to or turn(from, to, p) < turn(from, to, q)
  s = if from == to { 1 } else { max(-turn(p, q, to), 0) }
  t = max(turn(p, q, from), 0)

  is_within_side(corners, way, a, b, p, q, from, s, to, t)
  is_within_side(corners, way, b, c, p, q, from, s, to, t)
  is_within_side(corners, way, c, d, p, q, from, s, to, t)
  is_within_side(corners, way, d, a, p, q, from, s, to, t)
  if depth(way, c, a, from, s, to, t) >= 0 {
    blend_is_in_triangle(shape, corners, Triangle { a, b, c }, way, from, s, to, t)
  } else {
    blend_is_in_triangle(shape, corners, Triangle { a, b: c, c: d }, way, from, s, to, t)
  }
}

spec fn lower(from: Point, to: Point, p: Point, q: Point) -> Point {
  if turn(from, to, p) <= turn(from, to, q) { p } else { q }
}

proof fn not_all_in_line(a: Point, b: Point, c: Point, from: Point, to: Point) {
  spec at_a = turn(from, to, a)
  spec at_b = turn(from, to, b)
  spec at_c = turn(from, to, c)

  claim if at_a == 0 and at_b == 0 and at_c == 0 { from == to or turn(a, b, c) == 0 }
}

spec fn Quadrilateral.is_within(self, way: Int, start: Point, end: Point) -> Bool {
  way * turn(start, end, @a) >= 0
    and way * turn(start, end, @b) >= 0
    and way * turn(start, end, @c) >= 0
    and way * turn(start, end, @d) >= 0
}

spec fn Quadrilateral.has_corner(self, point: Point) -> Bool {
  point == @a or point == @b or point == @c or point == @d
}

proof fn is_within_side(
  corners: Quadrilateral,
  way: Int,
  start: Point,
  end: Point,
  p: Point,
  q: Point,
  from: Point,
  s: Int,
  to: Point,
  t: Int,
) {
  require way == 1 or way == -1
  require corners.is_within(way, start, end), not corners.is_parted_along(start, end, from, to)
  require corners.has_corner(p), corners.has_corner(q), turn(from, to, p) <= 0 <= turn(from, to, q)
  require s == if from == to { 1 } else { max(-turn(p, q, to), 0) }
  require t == max(turn(p, q, from), 0)
  claim depth(way, start, end, from, s, to, t) >= 0

  (at_from, at_to) = (way * turn(start, end, from), way * turn(start, end, to))
  prove max(at_from, at_to) >= 0
  mul_nonnegative(turn(from, to, q), way * turn(start, end, p))
  mul_nonnegative(-turn(from, to, p), way * turn(start, end, q))
  prove depth(way, start, end, from, -turn(p, q, to), to, turn(p, q, from))
    == depth(way, start, end, p, turn(from, to, q), q, -turn(from, to, p))
  clamping_keeps_sign(-turn(p, q, to), at_from, turn(p, q, from), at_to)
}

proof fn clamping_keeps_sign(s: Int, at_from: Int, t: Int, at_to: Int) {
  require s + t >= 0, s * at_from + t * at_to >= 0, max(at_from, at_to) >= 0
  claim max(s, 0) * at_from + max(t, 0) * at_to >= 0
}

// Each corner is weighed by the blend's depth from the opposite side.
proof fn blend_is_in_triangle(
  shape: Shape,
  corners: Quadrilateral,
  half: Triangle,
  way: Int,
  from: Point,
  s: Int,
  to: Point,
  t: Int,
) {
  spec weights = Weights {
    a: depth(way, half.b, half.c, from, s, to, t),
    b: depth(way, half.c, half.a, from, s, to, t),
    c: depth(way, half.a, half.b, from, s, to, t),
  }

  spec area = way * turn(half.a, half.b, half.c)

  require shape == :triangle(half)
    or (shape == :quadrilateral(corners)
      and half.a == corners.a
      and ((half.b == corners.b and half.c == corners.c)
        or (half.b == corners.c and half.c == corners.d)))
  require s >= 0, t >= 0, s + t > 0, area > 0, weights.a >= 0, weights.b >= 0, weights.c >= 0

  claim not are_apart(shape, segment(from, to))

  spot = blend(from, s * area, to, t * area)
  prove half.blends_to(weights, spot) and spot.scale > 0
  prove shape == :triangle(half)
    or corners.blends_to(FourWeights { a: weights.a, b: weights.b, c: weights.c, d: 0 }, spot)
    or corners.blends_to(FourWeights { a: weights.a, b: 0, c: weights.b, d: weights.c }, spot)
  shares_a_blend(shape, from, s * area, to, t * area)
}
