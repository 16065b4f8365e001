// Tells the search how good a balloon's place is, and how far it is from being allowed.
import ./blemishes
import ./gaps
import ./geometry { Bounds, Ellipse, Point, Shape }
import ./outline { Outline, Side }
import ./page { Direction, Page, Speech, Style }
import ./rules { Link, Tail }
import ./sizes { Sizes }
import ./tails { Target }

// A narrower gap counts as a touch, since it might be an error of rounding.
const min_gap = 0.01

// Costs are in units of tail length. These are the costs of one unit of each other drawback.
const link_cost = 1.5  // The length of a link.
const crowding_cost = 4.0  // Less space than the style asks for.
const stubbiness_cost = 3.0  // A tail that's less than twice as long as it's wide.
const shortfall_cost = 0.3  // A tip that's far from the mouth.
const lowness_cost = 0.4  // A balloon that's below its speaker, where it tends to hide their body.
const blemish_cost = 10.0  // The depth of a blemish, such as a balloon's reach into an inset.

pub data Score {
  cost: F64 = 0.0,
  faults: Int = 0,   // How many times a rule is broken.
  depth: F64 = 0.0,  // About how far things would have to move to mend those.
  blemishes: Int = 0,
}

pub fn Score.add(edit self, other: Score) {
  @cost += other.cost
  @faults += other.faults
  @depth += other.depth
  @blemishes += other.blemishes
}

pub fn Score.negated(self) -> Score {
  Score { cost: -@cost, faults: -@faults, depth: -@depth, blemishes: -@blemishes }
}

fn Score.add_fault(edit self, depth: F64) { @add(Score { faults: 1, depth }) }

fn Score.add_blemish(edit self, depth: F64) {
  @add(Score { cost: blemish_cost * max(depth, 0.0), blemishes: 1 })
}

fn Score.add_gap(edit self, width: F64, wanted: F64) {
  if width < min_gap { @add_fault(min_gap - width) }
  @cost += crowding_cost * (wanted - width.clamp(0.0, wanted))
}

// A balloon at some place. `score` leaves out the other balloons. A tail or a link that it should
// have is none if there's no room for it.
pub data Placement {
  panel: Size,
  ellipse: Ellipse,
  bears_tail: Bool,
  tail: Tail?,
  link: Link?,
  score: Score,
}

type Obstacle { outline: Outline, bounds: Bounds }

fn Obstacle.new(outline: Outline) -> Obstacle { Obstacle { outline, bounds: outline.bounds() } }

// The gap to the nearest edge, or `enough` if that's less.
fn Obstacle.gap_to(self, shape: Shape, enough: F64) -> F64 {
  bounds = shape.bounds()
  if F64(bounds.gap_to(@bounds)) >= enough { return enough }
  var least = enough
  for index in 0..@outline.corners.size { least = gap(shape, bounds, @outline.edge(index), least) }
  least
}

// A center that's on the wrong side has to get back to the outline, and then a radius further.
fn Obstacle.signed_gap_to(self, ellipse: Ellipse, side: Side, enough: F64) -> F64 {
  actual = if @bounds.has(ellipse.center) { @outline.side_of(ellipse.center) } else { Side.outside }
  if actual == side { return @gap_to(:ellipse(ellipse), enough) }
  center = geometry.segment(ellipse.center, ellipse.center)
  -max(@gap_to(center, F64.infinity()), 0.0) - F64(max(ellipse.rx, ellipse.ry))
}

inline fn gap(shape: Shape, its_bounds: Bounds, other: Shape, enough: F64) -> F64 {
  if F64(its_bounds.gap_to(other.bounds())) >= enough { return enough }
  min(gaps.between(shape, other, enough).width, enough)
}

// One speech, and the fixed things around it.
pub type Scene {
  pub readonly speech: Speech,
  target: Target,
  border: Obstacle,
  faces: List<Obstacle>,
  neighbors: List<Placement>,

  // Only a fussy scene has these.
  insets: List<Obstacle> = [],
  speakers: List<Point> = [],
  judged_by: Style? = none,
}

// `neighbors` are balloons of other panels, which stay where they are.
pub fn Scene.new(page: Page, speech: Speech, neighbors: [Placement] = []) -> Scene {
  border = Obstacle(speech.panel.outline)
  var faces = page.faces.map(face => Obstacle(face))
  faces.retain(face => face.bounds.gap_to(border.bounds) <= 0)
  nearby = neighbors.filter(neighbor => neighbor.reaches_into(border.bounds))
  Scene { speech, target: Target(page, speech), border, faces, neighbors: nearby }
}

fn Placement.reaches_into(self, bounds: Bounds) -> Bool {
  shapes: [Shape?; 3] = [:ellipse(@ellipse), @tail?.shape(), @link?.shape()]
  shapes.any(part => part is some(shape) and shape.bounds().gap_to(bounds) < 0)
}

// A scene that counts blemishes too. Any other knows nothing of them, or of the other panels.
pub fn Scene.fussy(page: Page, speech: Speech, neighbors: [Placement] = []) -> Scene {
  var scene = Scene(page, speech, neighbors)
  scene.insets = page.panels
    .filter(panel => panel.outline.bounds().gap_to(scene.border.bounds) < 0)
    .filter(panel => blemishes.is_smaller(panel, speech.panel))
    .map(panel => Obstacle(panel.outline))
  scene.speakers = page.speeches
    .filter(other => other.panel.number == speech.panel.number)
    .map(other => other.speaker)
  scene.judged_by = page.style
  scene
}

pub fn Scene.panel_bounds(self) -> Bounds { @border.bounds }

// The space that a balloon would like around it. A tail or a link makes do with half.
fn spacing(sizes: Sizes) -> F64 { F64(sizes.spacing) + 2.0 * min_gap }

// `joined_to` is the previous balloon's ellipse, if the speech is joined.
pub fn Scene.place(
  self,
  page: Page,
  sizes: Sizes,
  center: Point,
  bears_tail: Bool = true,
  joined_to: Ellipse? = none,
) -> Placement {
  ellipse = @speech.ellipse_at(center)
  var score = Score {}, aim: tails.Aim? = none
  halo = @judged_by.map(style => blemishes.halo(@speech, center, style))
  if bears_tail { aim = @target.aim_from(page, sizes, ellipse, halo) }
  if aim is some(tails.Aim { length, shortfall, .. }) {
    score.cost = length
      + stubbiness_cost * max(2.0 * F64(sizes.tail_width) - length, 0.0)
      + shortfall_cost * shortfall
  }

  score.cost += lowness_cost * F64(max(ellipse.bottom() - @speech.speaker.y, 0))
  wanted = spacing(sizes)
  room = @border.signed_gap_to(ellipse, :inside, wanted)
  score.add_gap(room, wanted)
  for face in @faces {
    score.add_gap(face.signed_gap_to(ellipse, :outside, wanted), wanted)
  }

  @score_insets(edit score, :ellipse(ellipse), room)
  for speaker in @speakers { score.add_cover(ellipse, speaker) }
  if aim?.tail is some(tail) {
    @score_clearance(edit score, tail.shape(), min(wanted / 2.0, 2.0 * sizes.stop_short() / 3.0))
    if halo is some(outer) { score.add_cover(outer, tail.tip) }
  } else if aim is some(blocked) {
    score.add_fault(max(3.0 - blocked.length, 0.0))
  }

  bridge = joined_to.map(previous => tails.bridge(page, sizes, previous, ellipse))
  if bridge is some(bridged) { score.cost += link_cost * max(bridged.length, 0.0) }
  if bridge?.link is some(link) {
    @score_clearance(edit score, link.shape(), wanted / 2.0)
    if aim?.tail is some(tail) { score.add_pair(link.shape(), tail.shape(), wanted / 2.0) }
  } else if bridge is some(blocked) {
    score.add_fault(max(3.0 - blocked.length, 0.0))
  }

  var placement = Placement {
    panel: @speech.panel.number,
    ellipse,
    bears_tail,
    tail: aim?.tail,
    link: bridge?.link,
    score,
  }

  for neighbor in @neighbors {
    placement.score.add(score_pair(page, sizes, neighbor, placement))
  }

  placement
}

fn Scene.score_clearance(self, edit score: Score, shape: Shape, wanted: F64) {
  room = @border.gap_to(shape, wanted)
  score.add_gap(room, wanted)
  for face in @faces { score.add_gap(face.gap_to(shape, wanted), wanted) }
  @score_insets(edit score, shape, room)
}

// `room` is the shape's gap to the border, or the gap that it would like if that's less.
fn Scene.score_insets(self, edit score: Score, shape: Shape, room: F64) {
  for inset in @insets {
    enough = max(room, min_gap)
    if F64(shape.bounds().gap_to(inset.bounds)) >= enough { continue }
    width = match shape {
      :ellipse(ellipse) => inset.signed_gap_to(ellipse, :outside, enough)
      else => inset.gap_to(shape, enough)
    }

    // A tail has to reach a speaker who's under the inset. A price on how far it reaches in would
    // only pull the balloon in after it.
    if inset.outline.is_touched_by(shape) {
      has_to = shape is :triangle(_) and inset.outline.side_of(@speech.speaker) == :inside
      score.add_blemish(if has_to { 0.0 } else { -width })
    }

    // A panel that's only next to this one is never nearer than the border, so it costs nothing.
    score.cost += crowding_cost * max(room - max(width, 0.0) - gaps.usual_precision, 0.0)
  }
}

// It's a blemish if the ellipse covers the point.
fn Score.add_cover(edit self, ellipse: Ellipse, point: Point) {
  if not ellipse.contains(point) { return }
  @add_blemish(-gaps.between(:ellipse(ellipse), geometry.segment(point, point), 0.0).width)
}

// Balloons `are_adjacent` if no speech comes between them.
pub fn score_pair(
  page: Page,
  sizes: Sizes,
  earlier: Placement,
  later: Placement,
  are_adjacent: Bool = false,
) -> Score {
  var score = Score {}
  wanted = spacing(sizes)
  score.add_pair(:ellipse(earlier.ellipse), :ellipse(later.ellipse), wanted)
  if earlier.tail is some(tail) {
    score.add_pair(tail.shape(), :ellipse(later.ellipse), wanted / 2.0)
  }

  if later.tail is some(tail) {
    score.add_pair(:ellipse(earlier.ellipse), tail.shape(), wanted / 2.0)
    if earlier.tail is some(other) { score.add_pair(other.shape(), tail.shape(), wanted / 2.0) }
  }

  if earlier.link is some(link) {
    score.add_pair(link.shape(), :ellipse(later.ellipse), wanted / 2.0)
    if later.tail is some(tail) { score.add_pair(link.shape(), tail.shape(), wanted / 2.0) }
  }

  if later.link is some(link) {
    if not are_adjacent {
      score.add_pair(:ellipse(earlier.ellipse), link.shape(), wanted / 2.0)
    }

    if earlier.tail is some(tail) { score.add_pair(tail.shape(), link.shape(), wanted / 2.0) }
    if earlier.link is some(other) { score.add_pair(other.shape(), link.shape(), wanted / 2.0) }
  }

  if earlier.panel == later.panel
      and not rules.reads_before(page.direction, earlier.ellipse, later.ellipse) {
    score.add_fault(F64(disorder(page.direction, earlier.ellipse, later.ellipse)))
  }

  score
}

// This and `gap` are inlined so that each caller keeps just the code for its own kinds of shape.
inline fn Score.add_pair(edit self, first: Shape, second: Shape, wanted: F64) {
  @add_gap(gap(first, first.bounds(), second, wanted), wanted)
}

// How far the second balloon has to move to be read after the first.
fn disorder(direction: Direction, first: Ellipse, second: Ellipse) -> Int {
  lead = match direction {
    :left_to_right => second.center.x - first.center.x
    :right_to_left => first.center.x - second.center.x
  }

  min(first.bottom() - second.top(), max(first.top() - second.top(), 0) + max(1 - lead, 0))
}
