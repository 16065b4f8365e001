// How good a layout is, and how far it is from being allowed. This module scores pairs of balloons,
// the module scenes scores each one alone, and the module lookouts adds its blemishes.
//
// Costs are floats, so adding them up in another order can change which layout is chosen.
import ./geometry { Bounds, Ellipse, Shape }
import ./obstacles { gap }
import ./page { Direction, Page }
import ./rules { Link, Part, Tail }
import ./sizes { Sizes }

// A narrower gap counts as a touch, since it might be an error of rounding.
pub const min_gap = 0.01

// Costs are in units of tail length. These are the costs of one unit of each other drawback.
pub const link_cost = 1.5        // The length of a link.
pub const crowding_cost = 4.0    // Less space than the sizes ask for.
pub const stubbiness_cost = 3.0  // A tail that's less than twice as long as it's wide.
pub const shortfall_cost = 0.3   // A tip that's far from the mouth.
pub const lowness_cost = 0.4     // A balloon below its speaker, where it tends to hide their body.
const blemish_cost = 10.0        // The depth of a blemish, such as a balloon's reach into an inset.

pub data Score {
  cost: F64 = 0.0,
  faults: Int = 0,   // How many times a rule is broken.
  depth: F64 = 0.0,  // About how far things would have to move to mend those.
  blemishes: Int = 0,
}

pub fn Score.add(edit self, other: Score) {
  @cost += other.cost
  @faults += other.faults
  @depth += other.depth
  @blemishes += other.blemishes
}

pub fn Score.negated(self) -> Score {
  Score { cost: -@cost, faults: -@faults, depth: -@depth, blemishes: -@blemishes }
}

pub fn Score.add_fault(edit self, depth: F64) { @add(Score { faults: 1, depth }) }

pub fn Score.add_blemish(edit self, depth: F64) {
  @add(Score { cost: blemish_cost * max(depth, 0.0), blemishes: 1 })
}

pub fn Score.add_gap(edit self, width: F64, wanted: F64) {
  if width < min_gap { @add_fault(min_gap - width) }
  @cost += crowding_cost * (wanted - width.clamp(0.0, wanted))
}

// A balloon at some place. `score` leaves out the other balloons. A tail or a link that it should
// have is none if there's no room for it.
pub data Placement {
  panel: Size,
  ellipse: Ellipse,
  bears_tail: Bool,
  tail: Tail?,
  link: Link?,
  score: Score,
}

inline fn Placement.shape(self, part: Part) -> Shape? {
  match part {
    :ellipse => :ellipse(@ellipse)
    :tail => @tail?.shape()
    :link => @link?.shape()
  }
}

pub fn Placement.reaches_into(self, bounds: Bounds) -> Bool {
  Part.all.any(part => @shape(part) is some(shape) and shape.bounds().gap_to(bounds) < 0)
}

// The space that a balloon would like around it. A tail or a link makes do with half.
pub fn spacing(sizes: Sizes) -> F64 { F64(sizes.spacing) + 2.0 * min_gap }

// Balloons `are_adjacent` if no speech comes between them.
pub fn score_pair(
  page: Page,
  sizes: Sizes,
  earlier: Placement,
  later: Placement,
  are_adjacent: Bool = false,
) -> Score {
  var score = Score {}
  pair = Pair { earlier, later, are_adjacent, wanted: spacing(sizes) }
  pair.score_parts(edit score, :ellipse, :ellipse)
  pair.score_up_to(edit score, :tail, [:ellipse])
  pair.score_up_to(edit score, :link, [:ellipse, :tail])
  if earlier.panel == later.panel
      and not rules.reads_before(page.direction, earlier.ellipse, later.ellipse) {
    score.add_fault(F64(disorder(page.direction, earlier.ellipse, later.ellipse)))
  }

  score
}

type Pair { earlier: read Placement, later: read Placement, are_adjacent: Bool, wanted: F64 }

// Scores each balloon's `part` against the other's `lesser` parts, and then against its `part`.
// Most balloons have no link, and the two tests save those the loops.
inline fn Pair.score_up_to(self, edit score: Score, part: Part, lesser: [Part]) {
  if @earlier.shape(part) is not none {
    for other in lesser { @score_parts(edit score, part, other) }
  }

  if @later.shape(part) is not none {
    for other in lesser { @score_parts(edit score, other, part) }
  }

  @score_parts(edit score, part, part)
}

inline fn Pair.score_parts(self, edit score: Score, first: Part, second: Part) {
  // A link starts in the ellipse just before it.
  if @are_adjacent and first == :ellipse and second == :link { return }
  if @earlier.shape(first) is some(one) and @later.shape(second) is some(other) {
    are_ellipses = first == :ellipse and second == :ellipse
    score.add_pair(one, other, if are_ellipses { @wanted } else { @wanted / 2.0 })
  }
}

// This, `gap` and `Shape.bounds` are inlined so that each caller keeps just the code for its own
// kinds of shape. The same goes for the functions above.
pub inline fn Score.add_pair(edit self, first: Shape, second: Shape, wanted: F64) {
  @add_gap(gap(first, first.bounds(), second, wanted), wanted)
}

// How far the second balloon has to move to be read after the first.
fn disorder(direction: Direction, first: Ellipse, second: Ellipse) -> Int {
  lead = match direction {
    :left_to_right => second.center.x - first.center.x
    :right_to_left => first.center.x - second.center.x
  }

  min(first.bottom() - second.top(), max(first.top() - second.top(), 0) + max(1 - lead, 0))
}
