// Puts a price on a balloon's blemishes, to steer polishing away from them. The module blemishes
// decides which ones a finished layout has.
import ./blemishes
import ./gaps
import ./geometry { Ellipse, Point, Shape }
import ./obstacles { Obstacle }
import ./page { Page, Speech, Style }
import ./rules { Link, Part, Tail }
import ./scoring { Score, crowding_cost, min_gap }

// What one speech's balloon may cover, but shouldn't. A tail is too short by the page's own
// `style`, whatever sizes it was made to.
pub type Lookout { speech: Speech, style: Style, insets: List<Obstacle>, speakers: List<Point> }

pub fn Lookout.new(page: Page, speech: Speech) -> Lookout {
  bounds = speech.panel.outline.bounds()
  insets = page.panels
    .filter(panel => panel.outline.bounds().gap_to(bounds) < 0)
    .filter(panel => blemishes.is_smaller(panel, speech.panel))
    .map(panel => Obstacle(panel.outline))
  speakers = page.speeches
    .filter(other => other.panel.number == speech.panel.number)
    .map(other => other.speaker)
  Lookout { speech, style: page.style, insets, speakers }
}

pub fn Lookout.halo(self, center: Point) -> Ellipse { blemishes.halo(@speech, center, @style) }

// In each of these, `room` is the shape's gap to the border, or the gap that it would like if
// that's less.
pub fn Lookout.score_ellipse(self, edit score: Score, ellipse: Ellipse, room: F64) {
  @score_insets(edit score, :ellipse, :ellipse(ellipse), room)
  for speaker in @speakers { score_cover(edit score, ellipse, speaker) }
}

pub fn Lookout.score_tail(self, edit score: Score, center: Point, tail: Tail, room: F64) {
  @score_insets(edit score, :tail, tail.shape(), room)
  score_cover(edit score, @halo(center), tail.tip)
}

pub fn Lookout.score_link(self, edit score: Score, link: Link, room: F64) {
  @score_insets(edit score, :link, link.shape(), room)
}

// This is inlined so that each caller keeps just the code for its own kind of shape.
inline fn Lookout.score_insets(self, edit score: Score, part: Part, shape: Shape, room: F64) {
  for inset in @insets {
    enough = max(room, min_gap)
    if F64(shape.bounds().gap_to(inset.bounds)) >= enough { continue }
    width = match shape {
      :ellipse(ellipse) => inset.signed_gap_to(ellipse, :outside, enough)
      else => inset.gap_to(shape, enough)
    }

    // A tail has to reach a speaker who's under the inset. A price on how far it reaches in would
    // only pull the balloon in after it.
    if inset.outline.is_touched_by(shape) {
      has_to = part == :tail and inset.outline.side_of(@speech.speaker) == :inside
      score.add_blemish(if has_to { 0.0 } else { -width })
    }

    // A panel that's only next to this one is never nearer than the border, so it costs nothing.
    score.cost += crowding_cost * max(room - max(width, 0.0) - gaps.usual_precision, 0.0)
  }
}

// It's a blemish if the ellipse covers the point.
fn score_cover(edit score: Score, ellipse: Ellipse, point: Point) {
  if not ellipse.contains(point) { return }
  score.add_blemish(-gaps.between(:ellipse(ellipse), geometry.segment(point, point), 0.0).width)
}
