// Tells the search how good a balloon's place is, and how far it is from being allowed.
import ./gaps
import ./geometry { Bounds, Ellipse, Point, Shape }
import ./outline { Outline, Side }
import ./page { Direction, Page, Speech }
import ./rules { Link, Tail }
import ./tails { Target }

// A narrower gap counts as a touch, since it might be an error of rounding.
const min_gap = 0.01

// Costs are in units of tail length. These are the costs of one unit of each other blemish.
const link_cost = 1.5  // The length of a link.
const crowding_cost = 4.0  // Less space than the style asks for.
const stubbiness_cost = 3.0  // A tail that's less than twice as long as it's wide.
const shortfall_cost = 0.3  // A tip that's far from the mouth.
const lowness_cost = 0.4  // A balloon that's below its speaker, where it tends to hide their body.
const inset_cost = 10.0  // A balloon that strays over another panel, such as an inset.

pub data Score {
  cost: F64 = 0.0,
  faults: Int = 0,   // How many times a rule is broken.
  depth: F64 = 0.0,  // About how far things would have to move to mend those.
}

pub fn Score.add(edit self, other: Score) {
  @cost += other.cost
  @faults += other.faults
  @depth += other.depth
}

fn Score.add_fault(edit self, depth: F64) { @add(Score { faults: 1, depth }) }

fn Score.add_gap(edit self, width: F64, wanted: F64) {
  if width < min_gap { @add_fault(min_gap - width) }
  @cost += crowding_cost * (wanted - width.clamp(0.0, wanted))
}

// A balloon at some place. `score` leaves out the other balloons. A tail or a link that it should
// have is none if there's no room for it.
pub data Placement {
  panel: Size,
  ellipse: Ellipse,
  bears_tail: Bool,
  tail: Tail?,
  link: Link?,
  score: Score,
}

type Obstacle { outline: Outline, bounds: Bounds }

fn Obstacle.new(outline: Outline) -> Obstacle { Obstacle { outline, bounds: outline.bounds() } }

// The gap to the nearest edge, or `enough` if that's less.
fn Obstacle.gap_to(self, shape: Shape, enough: F64) -> F64 {
  bounds = shape.bounds()
  if F64(bounds.gap_to(@bounds)) >= enough { return enough }
  var least = enough
  for index in 0..@outline.corners.size { least = gap(shape, bounds, @outline.edge(index), least) }
  least
}

// A center that's on the wrong side has to get back to the outline, and then a radius further.
fn Obstacle.signed_gap_to(self, ellipse: Ellipse, side: Side, enough: F64) -> F64 {
  actual = if @bounds.has(ellipse.center) { @outline.side_of(ellipse.center) } else { Side.outside }
  if actual == side { return @gap_to(:ellipse(ellipse), enough) }
  center = geometry.segment(ellipse.center, ellipse.center)
  -max(@gap_to(center, F64.infinity()), 0.0) - F64(max(ellipse.rx, ellipse.ry))
}

inline fn gap(shape: Shape, its_bounds: Bounds, other: Shape, enough: F64) -> F64 {
  if F64(its_bounds.gap_to(other.bounds())) >= enough { return enough }
  min(gaps.between(shape, other, enough).width, enough)
}

// One speech, and the fixed things around it.
pub type Scene {
  pub readonly speech: Speech,
  target: Target,
  border: Obstacle,
  faces: List<Obstacle>,
  other_panels: List<Obstacle>,
}

pub fn Scene.new(page: Page, speech: Speech) -> Scene {
  border = Obstacle(speech.panel.outline)
  var faces = page.faces.map(face => Obstacle(face))
  faces.retain(face => face.bounds.gap_to(border.bounds) <= 0)

  // A balloon can't help being over its own panel, or over one that its panel is set in.
  var other_panels = page.panels
    .filter(panel => not surrounds(panel.outline, border.outline))
    .map(panel => Obstacle(panel.outline))
  other_panels.retain(panel => panel.bounds.gap_to(border.bounds) < 0)
  Scene { speech, target: Target(page, speech), border, faces, other_panels }
}

fn surrounds(outer: Outline, inner: Outline) -> Bool {
  inner.corners.all(corner => outer.side_of(corner) == :inside or outer.passes_within(1, corner))
}

pub fn Scene.panel_bounds(self) -> Bounds { @border.bounds }

// The space that a balloon would like around it. A tail or a link makes do with half.
fn spacing(page: Page) -> F64 { F64(page.style.spacing) + 2.0 * min_gap }

// `joined_to` is the previous balloon's ellipse, if the speech is joined.
pub fn Scene.place(
  self,
  page: Page,
  center: Point,
  bears_tail: Bool = true,
  joined_to: Ellipse? = none,
) -> Placement {
  ellipse = @speech.ellipse_at(center)
  var score = Score {}, aim: tails.Aim? = none
  if bears_tail { aim = @target.aim_from(page, ellipse) }
  if aim is some(tails.Aim { length, shortfall, .. }) {
    score.cost = length
      + stubbiness_cost * max(2.0 * F64(page.style.tail_width) - length, 0.0)
      + shortfall_cost * shortfall
  }

  score.cost += lowness_cost * F64(max(ellipse.bottom() - @speech.speaker.y, 0))
  wanted = spacing(page)
  score.add_gap(@border.signed_gap_to(ellipse, :inside, wanted), wanted)
  for face in @faces {
    score.add_gap(face.signed_gap_to(ellipse, :outside, wanted), wanted)
  }

  for panel in @other_panels {
    score.cost += inset_cost * (wanted - panel.signed_gap_to(ellipse, :outside, wanted))
  }

  if aim?.tail is some(tail) {
    @score_clearance(edit score, tail.shape(), min(wanted / 2.0, F64(page.style.tail_gap) / 3.0))
  } else if aim is some(blocked) {
    score.add_fault(max(3.0 - blocked.length, 0.0))
  }

  bridge = joined_to.map(previous => tails.bridge(page, previous, ellipse))
  if bridge is some(bridged) { score.cost += link_cost * max(bridged.length, 0.0) }
  if bridge?.link is some(link) {
    @score_clearance(edit score, link.shape(), wanted / 2.0)
    if aim?.tail is some(tail) { score.add_pair(link.shape(), tail.shape(), wanted / 2.0) }
  } else if bridge is some(blocked) {
    score.add_fault(max(3.0 - blocked.length, 0.0))
  }

  Placement {
    panel: @speech.panel.number,
    ellipse,
    bears_tail,
    tail: aim?.tail,
    link: bridge?.link,
    score,
  }
}

fn Scene.score_clearance(self, edit score: Score, shape: Shape, wanted: F64) {
  score.add_gap(@border.gap_to(shape, wanted), wanted)
  for face in @faces { score.add_gap(face.gap_to(shape, wanted), wanted) }
}

// Balloons `are_adjacent` if no speech comes between them.
pub fn score_pair(
  page: Page,
  earlier: Placement,
  later: Placement,
  are_adjacent: Bool = false,
) -> Score {
  var score = Score {}
  wanted = spacing(page)
  score.add_pair(:ellipse(earlier.ellipse), :ellipse(later.ellipse), wanted)
  if earlier.tail is some(tail) {
    score.add_pair(tail.shape(), :ellipse(later.ellipse), wanted / 2.0)
  }

  if later.tail is some(tail) {
    score.add_pair(:ellipse(earlier.ellipse), tail.shape(), wanted / 2.0)
    if earlier.tail is some(other) { score.add_pair(other.shape(), tail.shape(), wanted / 2.0) }
  }

  if earlier.link is some(link) {
    score.add_pair(link.shape(), :ellipse(later.ellipse), wanted / 2.0)
    if later.tail is some(tail) { score.add_pair(link.shape(), tail.shape(), wanted / 2.0) }
  }

  if later.link is some(link) {
    if not are_adjacent {
      score.add_pair(:ellipse(earlier.ellipse), link.shape(), wanted / 2.0)
    }

    if earlier.tail is some(tail) { score.add_pair(tail.shape(), link.shape(), wanted / 2.0) }
    if earlier.link is some(other) { score.add_pair(other.shape(), link.shape(), wanted / 2.0) }
  }

  if earlier.panel == later.panel
      and not rules.reads_before(page.direction, earlier.ellipse, later.ellipse) {
    score.add_fault(F64(disorder(page.direction, earlier.ellipse, later.ellipse)))
  }

  score
}

// This and `gap` are inlined so that each caller keeps just the code for its own kinds of shape.
inline fn Score.add_pair(edit self, first: Shape, second: Shape, wanted: F64) {
  @add_gap(gap(first, first.bounds(), second, wanted), wanted)
}

// How far the second balloon has to move to be read after the first.
fn disorder(direction: Direction, first: Ellipse, second: Ellipse) -> Int {
  lead = match direction {
    :left_to_right => second.center.x - first.center.x
    :right_to_left => first.center.x - second.center.x
  }

  min(first.bottom() - second.top(), max(first.top() - second.top(), 0) + max(1 - lead, 0))
}
