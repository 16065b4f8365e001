// Measures shapes, and the space between them, in floating point. That guides the search and the
// drawing, and suggests evidence, but no verdict rests on it.
import vectors { Vec2, vec2 }
import ./geometry { Ellipse, Point, Quadrilateral, Shape, Triangle }

pub type Vector = Vec2<F64>

pub fn vector(point: Point) -> Vector { vec2(F64(point.x), F64(point.y)) }

pub fn rounded(number: F64) -> Int {
  number.round().to_int() else panic("a page's numbers are finite")
}

// Returns none for a position that's beyond the range of coordinates.
pub fn nearest_point(position: Vector) -> Point? {
  Point(
    try geometry.Coordinate.of(rounded(position.x)),
    try geometry.Coordinate.of(rounded(position.y)),
  )
}

pub fn radii(ellipse: Ellipse) -> Vector { vec2(F64(ellipse.rx), F64(ellipse.ry)) }

// The distance from the center to the rim, along a direction whose length is 1.
pub fn radius_along(ellipse: Ellipse, direction: Vector) -> F64 {
  1.0 / direction.over(radii(ellipse)).length()
}

// The distance to the rim from a point inside the ellipse, given by its offset from the center.
pub fn to_rim(ellipse: Ellipse, offset: Vector, direction: Vector) -> F64 {
  start = offset.over(radii(ellipse))
  step = direction.over(radii(ellipse))
  discriminant = start.dot(step).powi(2) + step.length_squared() * (1.0 - start.length_squared())
  (discriminant.sqrt() - start.dot(step)) / step.length_squared()
}

// An empty band between two shapes. `direction` leads across it from the first to the second.
// A negative width says how far the second would have to move that way to get clear, though there
// may be a shorter way out.
pub data Gap { direction: Vector, width: F64 }

// The point of a shape that's furthest along a direction, which must not be zero.
pub fn furthest(shape: Shape, direction: Vector) -> Vector {
  match shape {
    :ellipse(ellipse) => {
      stretched = direction.times(radii(ellipse))
      vector(ellipse.center) + stretched.times(radii(ellipse)).scale(1.0 / stretched.length())
    }
    :triangle(Triangle { a, b, c }) => further(further(vector(a), b, direction), c, direction)
    :quadrilateral(Quadrilateral { a, b, c, d }) =>
      further(further(further(vector(a), b, direction), c, direction), d, direction)
  }
}

fn further(best: Vector, corner: Point, direction: Vector) -> Vector {
  if vector(corner).dot(direction) > best.dot(direction) { vector(corner) } else { best }
}

fn middle(shape: Shape) -> Vector {
  match shape {
    :ellipse(ellipse) => vector(ellipse.center)
    :triangle(Triangle { a, b, c }) => (vector(a) + vector(b) + vector(c)).scale(1.0 / 3.0)
    :quadrilateral(Quadrilateral { a, b, c, d }) =>
      (vector(a) + vector(b) + vector(c) + vector(d)).scale(0.25)
  }
}

pub const usual_precision = 0.05

// Finds the widest gap to within `precision`, but stops at any that's `enough`.
//
// The best direction is within a quarter turn of the one between the shapes' middles. For convex
// shapes, the step between their facing points leans toward it, so each try halves the arc.
pub fn between(first: Shape, second: Shape, enough: F64, precision: F64 = usual_precision) -> Gap {
  var direction = (middle(second) - middle(first)).normalize() else vec2(1.0, 0.0)
  var low = vec2(direction.y, -direction.x), high = vec2(-direction.y, direction.x), arc = 2.0
  var best = Gap { direction, width: -F64.infinity() }
  loop {
    step = furthest(second, direction.scale(-1.0)) - furthest(first, direction)
    if step.dot(direction) > best.width { best = Gap { direction, width: step.dot(direction) } }
    lean = direction.cross(step)
    if best.width >= enough or lean.abs() * arc < precision { return best }

    if lean > 0.0 { low = direction } else { high = direction }
    sum = low + high
    direction = sum.scale(1.0 / sum.length())
    arc /= 2.0
  }
}
