// Puts one balloon at a given place, with its tail and link, and scores it against what's fixed.
import ./geometry { Bounds, Ellipse, Point, Shape }
import ./lookouts { Lookout }
import ./obstacles { Obstacle }
import ./page { Page, Speech }
import ./rules { Tail }
import ./scoring { Placement, Score, score_pair, spacing }
import ./sizes { Sizes }
import ./tails { Aim, Bridge, Target }

// One speech, and the fixed things around it that the rules keep it off.
pub type Scene {
  pub readonly speech: Speech,
  target: Target,
  border: Obstacle,
  faces: List<Obstacle>,
  neighbors: List<Placement>,
}

// `neighbors` are balloons of other panels, which stay where they are.
pub fn Scene.new(page: Page, speech: Speech, neighbors: [Placement] = []) -> Scene {
  border = Obstacle(speech.panel.outline)
  var faces = page.faces.map(face => Obstacle(face))
  faces.retain(face => face.bounds.gap_to(border.bounds) <= 0)
  nearby = neighbors.filter(neighbor => neighbor.reaches_into(border.bounds))
  Scene { speech, target: Target(page, speech), border, faces, neighbors: nearby }
}

pub fn Scene.panel_bounds(self) -> Bounds { @border.bounds }

// `joined_to` is the previous balloon's ellipse, if the speech is joined. Blemishes only count if
// there's a `lookout`.
pub fn Scene.place(
  self,
  page: Page,
  sizes: Sizes,
  center: Point,
  bears_tail: Bool = true,
  joined_to: Ellipse? = none,
  lookout: read Lookout? = none,
) -> Placement {
  ellipse = @speech.ellipse_at(center)
  var aim: Aim? = none
  if bears_tail {
    aim = @target.aim_from(page, sizes, ellipse, lookout?.halo(center))
  }

  bridge = joined_to.map(previous => tails.bridge(page, sizes, previous, ellipse))

  var score = Score {}
  if aim is some(aimed) { score.cost = cost_of(aimed, sizes) }
  @score_ellipse(edit score, sizes, ellipse, lookout)
  if aim is some(aimed) { @score_tail(edit score, sizes, center, aimed, lookout) }
  if bridge is some(bridged) { @score_link(edit score, sizes, bridged, aim?.tail, lookout) }

  var placement = Placement {
    panel: @speech.panel.number,
    ellipse,
    bears_tail,
    tail: aim?.tail,
    link: bridge?.link,
    score,
  }

  for neighbor in @neighbors {
    placement.score.add(score_pair(page, sizes, neighbor, placement))
  }

  placement
}

fn cost_of(aim: Aim, sizes: Sizes) -> F64 {
  aim.length
    + scoring.stubbiness_cost * max(2.0 * F64(sizes.tail_width) - aim.length, 0.0)
    + scoring.shortfall_cost * aim.shortfall
}

fn Scene.score_ellipse(
  self,
  edit score: Score,
  sizes: Sizes,
  ellipse: Ellipse,
  lookout: read Lookout?,
) {
  score.cost += scoring.lowness_cost * F64(max(ellipse.bottom() - @speech.speaker.y, 0))
  wanted = spacing(sizes)
  room = @border.signed_gap_to(ellipse, :inside, wanted)
  score.add_gap(room, wanted)
  for face in @faces {
    score.add_gap(face.signed_gap_to(ellipse, :outside, wanted), wanted)
  }

  if lookout is some(watching) { watching.score_ellipse(edit score, ellipse, room) }
}

fn Scene.score_tail(
  self,
  edit score: Score,
  sizes: Sizes,
  center: Point,
  aim: Aim,
  lookout: read Lookout?,
) {
  tail = aim.tail else return score.add_fault(lack_of_room(aim.length))

  // A tip is meant to be near a face or the border, so a tail asks for less than it stops short by.
  wanted = min(spacing(sizes) / 2.0, 2.0 * sizes.stop_short() / 3.0)
  room = @score_clearance(edit score, tail.shape(), wanted)
  if lookout is some(watching) { watching.score_tail(edit score, center, tail, room) }
}

fn Scene.score_link(
  self,
  edit score: Score,
  sizes: Sizes,
  bridge: Bridge,
  own_tail: Tail?,
  lookout: read Lookout?,
) {
  score.cost += scoring.link_cost * max(bridge.length, 0.0)
  link = bridge.link else return score.add_fault(lack_of_room(bridge.length))
  wanted = spacing(sizes) / 2.0
  room = @score_clearance(edit score, link.shape(), wanted)
  if lookout is some(watching) { watching.score_link(edit score, link, room) }
  if own_tail is some(tail) { score.add_pair(link.shape(), tail.shape(), wanted) }
}

// The depth of the fault where a tail or a link of this length couldn't be made.
fn lack_of_room(length: F64) -> F64 { max(tails.safe_length - length, 0.0) }

// Returns the shape's gap to the border, or `wanted` if that's less.
fn Scene.score_clearance(self, edit score: Score, shape: Shape, wanted: F64) -> F64 {
  room = @border.gap_to(shape, wanted)
  score.add_gap(room, wanted)
  for face in @faces { score.add_gap(face.gap_to(shape, wanted), wanted) }
  room
}
