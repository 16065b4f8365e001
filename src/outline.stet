// The outlines of panels and faces. They may be concave, and may run in either direction.
import ./geometry { Bounds, Cut, Distance, Line, Point, Shape, Spot, segment }

part proofs/outline

pub type Corners = List<Point> where it.size >= 3, "needs at least three corners"
pub data Outline { corners: Corners }
pub type Side = inside | outside

// The corner that the edge at `index` ends on.
pub fn Outline.corner_after(self, index: Size) -> Point {
  if index + 1 < @corners.size { @corners[index + 1] } else { @corners[0] }
}

pub fn Outline.edge(self, index: Size) -> Shape {
  require index < @corners.size

  segment(@corners[index], @corner_after(index))
}

pub fn Outline.edges(self) -> List<Shape> { List.filled_by(@corners.size, index => @edge(index)) }

pub fn Outline.bounds(self) -> Bounds { Bounds.around(@corners) }

// Twice the area. Where an outline crosses itself, each part counts by its winding number.
pub fn Outline.double_area(self) -> i128 {
  var total: i128 = 0
  for index, corner in @corners {
    total += geometry.turn(@corners[0], corner, @corner_after(index))
  }

  max(total, -total)
}

pub spec data Vector { x: Int, y: Int }

// Where a corner is from the spot, magnified by the spot's scale.
pub spec fn seen_from(spot: Spot, corner: Point) -> Vector {
  Vector { x: corner.x * spot.scale - spot.x, y: corner.y * spot.scale - spot.y }
}

// Whether an edge crosses the ray that runs right from the origin: 1 going down, and -1 going up.
pub spec fn crossing(from: Vector, to: Vector) -> Int {
  turn = from.x * to.y - from.y * to.x
  if from.y <= 0 < to.y and turn > 0 { 1 } else if to.y <= 0 < from.y and turn < 0 { -1 } else { 0 }
}

// The crossings of the first `count` edges. Those of all the edges make the winding number.
pub spec fn Outline.crossings(self, spot: Spot, count: Int) -> Int {
  if count <= 0 or count > @corners.size { return 0 }
  @crossings(spot, count - 1)
    + crossing(seen_from(spot, @corners[count - 1]), seen_from(spot, @corner_after(count - 1)))
}

// This is SVG's nonzero rule, so an outline that loops over itself still protects the overlap.
pub spec fn Outline.side_of_spot(self, spot: Spot) -> Side {
  if @crossings(spot, @corners.size) == 0 { :outside } else { :inside }
}

// Every spot of the shape is on the given side, and none is on the outline itself.
pub spec fn Outline.has_on_side(self, side: Side, shape: Shape) -> Bool {
  (every spot: Spot {
    if shape.covers(spot) { @side_of_spot(spot) == side }
  }) and every index in 0..@corners.size { geometry.are_apart(shape, @edge(index)) }
}

pub spec fn Outline.is_near(self, distance: Int, point: Point) -> Bool {
  any index in 0..@corners.size { point.is_near(distance, @edge(index)) }
}

pub fn Outline.passes_within(self, distance: Distance, point: Point) -> Bool {
  claim if result { @is_near(distance, point) }

  for index, corner in @corners {
    if point.reaches_segment(distance, corner, @corner_after(index)) { return true }
  }

  false
}

// A point on the outline itself may be given either side.
pub fn Outline.side_of(self, point: Point) -> Side {
  claim result == @side_of_spot(point.spot())

  var winding = 0
  for index, from in @corners {
    to = @corner_after(index)
    turn = geometry.turn(point, from, to)
    if from.y <= point.y < to.y and turn > 0 { winding += 1 }
    if to.y <= point.y < from.y and turn < 0 { winding -= 1 }
  }

  if winding == 0 { :outside } else { :inside }
}

// Unlike `side_of`, this counts a point on the outline itself as being on both sides.
pub fn Outline.side_includes(self, side: Side, point: Point) -> Bool {
  claim if result { @side_of_spot(point.spot()) == side or @is_near(0, point) }

  @side_of(point) == side or @passes_within(0, point)
}

// Whether the lines show that the shape is wholly on one side. A shape that meets no edge is all on
// the same side, so one of its points tells which.
pub fn Outline.confirms_side(self, side: Side, shape: Shape, lines: [Line]) -> Bool {
  claim if result { @has_on_side(side, shape) }

  for index in 0..@corners.size {
    if not lines.any(line => line.separates(shape, @edge(index))) { return false }
  }

  proof lines_fence(self, shape, lines)
  proof stays_on_one_side(self, shape)
  @side_of(shape.anchor()) == side
}

// Whether the shape covers or touches the outline, or what's inside it. This needs no evidence.
pub fn Outline.is_touched_by(self, shape: Shape) -> Bool {
  claim if shape.is_solid() { result == not @has_on_side(:outside, shape) }

  for index, corner in @corners {
    if shape.meets(corner, @corner_after(index)) { return true }
    proof geometry.cut_off_is_apart(shape, corner, @corner_after(index))
  }

  proof stays_on_one_side(self, shape)
  @side_of(shape.anchor()) == :inside
}
