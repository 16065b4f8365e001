// The white inside a tail or a link that has a thick outline. Each is a polygon that runs on
// through the rim's line to the white of its ellipse, so that no line crosses its way.
import ./gaps { Vector, radii, to_rim, vector }
import ./geometry { Ellipse, Point, passes_between }
import ./page { OutlineWidth }
import ./rules { Link, Tail }

// Returns none if the tail is too narrow to show any white.
pub fn of_tail(ellipse: Ellipse, tail: Tail, line: OutlineWidth) -> List<Vector>? {
  Tail { base: [p, q], tip } = tail
  (at_p, at_q) = (share(line, p, q, tip), share(line, q, p, tip))
  white = 1.0 - at_p - at_q
  if white <= 0.0 { return none }

  // The white is a smaller copy of the tail, and its sides go on spreading through the rim.
  (left, right) = (vector(p).mix(vector(q), at_p), vector(q).mix(vector(p), at_q))
  (left_side, right_side) = (vector(tip) - vector(p), vector(tip) - vector(q))
  left_rim = left + left_side.scale(min(reach(ellipse, left, left_side), white))
  right_rim = right + right_side.scale(min(reach(ellipse, right, right_side), white))
  [
    into_white(ellipse, line, left_rim, left_side),
    left_rim,
    left + left_side.scale(white),
    right_rim,
    into_white(ellipse, line, right_rim, right_side),
  ]
}

pub fn of_link(previous: Ellipse, own: Ellipse, link: Link, line: OutlineWidth) -> List<Vector> {
  Link { from: [p, q], to: [r, s] } = link
  heading = heading_of(previous.center, own.center, link)
  left = link_side(
    previous,
    own,
    line,
    heading,
    inner_corner(line, p, q, r),
    inner_corner(line, r, s, p),
  )
  right = link_side(
    previous,
    own,
    line,
    heading,
    inner_corner(line, q, p, s),
    inner_corner(line, s, r, q),
  )
  left + right.reversed()
}

// A side is cut off at the rims, since a link may run far into an ellipse.
fn link_side(
  previous: Ellipse,
  own: Ellipse,
  line: OutlineWidth,
  heading: Vector,
  from: Vector,
  to: Vector,
) -> List<Vector> {
  start = from.mix(to, reach(previous, from, to - from))
  end = to.mix(from, reach(own, to, from - to))
  [into_white(previous, line, start, heading), start, end, into_white(own, line, end, heading)]
}

// A link's corner, moved along its end to the inner edge of the side's line. That line takes at
// most a third of the end, so that a third stays white.
fn inner_corner(line: OutlineWidth, corner: Point, across: Point, along: Point) -> Vector {
  vector(corner).mix(vector(across), min(share(line, corner, across, along), 1.0 / 3.0))
}

// Rounding can turn a short link a long way, so one that's on the line of the centers follows that.
fn heading_of(from: Point, to: Point, link: Link) -> Vector {
  if passes_between(from, to, link.from) and passes_between(from, to, link.to) {
    return vector(to) - vector(from)
  }

  vector(link.to[0]) + vector(link.to[1]) - vector(link.from[0]) - vector(link.from[1])
}

// How much of the edge from `corner` to `across` is under a line on the side from `corner` to
// `along`. The check has made sure that the three aren't in line.
fn share(line: OutlineWidth, corner: Point, across: Point, along: Point) -> F64 {
  side = vector(along) - vector(corner)
  F64(line) * side.length() / F64(geometry.turn(corner, across, along).abs())
}

// How many such steps lead from a point of the ellipse to its rim.
fn reach(ellipse: Ellipse, point: Vector, step: Vector) -> F64 {
  to_rim(ellipse, point - vector(ellipse.center), step)
}

// Moves a point of the ellipse to the middle of its chord along `heading`, and then to the same
// place in the white, which is the ellipse less its outline.
fn into_white(ellipse: Ellipse, line: OutlineWidth, point: Vector, heading: Vector) -> Vector {
  center = vector(ellipse.center)
  start = (point - center).over(radii(ellipse))
  step = heading.over(radii(ellipse))
  middle = start - step.scale(start.dot(step) / step.length_squared())
  center + middle.times(radii(ellipse).map(radius => radius - F64(line)))
}
