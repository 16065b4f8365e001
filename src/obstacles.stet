// How far a shape is from things that it has to keep off. Bounds rule out most of them cheaply.
import ./gaps
import ./geometry { Bounds, Ellipse, Shape }
import ./outline { Outline, Side }

pub data Obstacle { outline: Outline, bounds: Bounds }

pub fn Obstacle.new(outline: Outline) -> Obstacle { Obstacle { outline, bounds: outline.bounds() } }

// The gap to the nearest edge, or `enough` if that's less.
pub fn Obstacle.gap_to(self, shape: Shape, enough: F64) -> F64 {
  bounds = shape.bounds()
  if F64(bounds.gap_to(@bounds)) >= enough { return enough }
  var least = enough
  for index in 0..@outline.corners.size { least = gap(shape, bounds, @outline.edge(index), least) }
  least
}

// A center that's on the wrong side has to get back to the outline, and then a radius further.
pub fn Obstacle.signed_gap_to(self, ellipse: Ellipse, side: Side, enough: F64) -> F64 {
  actual = if @bounds.has(ellipse.center) { @outline.side_of(ellipse.center) } else { Side.outside }
  if actual == side { return @gap_to(:ellipse(ellipse), enough) }
  center = geometry.segment(ellipse.center, ellipse.center)
  -max(@gap_to(center, F64.infinity()), 0.0) - F64(max(ellipse.rx, ellipse.ry))
}

// The gap between two shapes, or `enough` if that's less.
pub inline fn gap(shape: Shape, its_bounds: Bounds, other: Shape, enough: F64) -> F64 {
  if F64(its_bounds.gap_to(other.bounds())) >= enough { return enough }
  min(gaps.between(shape, other, enough).width, enough)
}
