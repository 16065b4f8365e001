// A page to be lettered, and the ellipse that each block of text gets.
import json { Json }
import ./geometry { Ellipse, Length, Point, Radius, Spot, square }
import ./outline { Outline }

pub type Direction = left_to_right | right_to_left
pub type Margin = Int where 0 <= it <= geometry.max_coordinate

// A tail's corners are rounded to whole units, which takes this much room.
pub const min_detail = 4
pub type Detail = Int where min_detail <= it <= geometry.max_coordinate

pub type OutlineWidth = Int where 1 <= it <= 100

// The defaults suit a page that's about 1,000 units wide.
pub data Style {
  padding: Margin = 4,  // Added to each side of a block of text.
  spacing: Margin = 8,  // The clear space that the search would like around a balloon.
  tail_width: Detail = 16,  // The most that a tail's base, or an end of a link, may measure.
  tail_gap: Detail = 12,  // The most that a tail may stop short by.
  outline_width: OutlineWidth = 1,  // How thick a balloon's outline is drawn.
}

Direction is Json
Style is Json

// Panels and faces are numbered from 1, in the order that the file lists them.
pub data Panel { number: Size, outline: Outline }

pub data Speech {
  id: Text,
  turn: Int,
  panel: Panel,
  speaker: Point,
  joined: Bool,  // To the speech just before it.
  text: Text,
  width: Length,
  height: Length,
  rx: Radius,
  ry: Radius,
}

// Its radii are those that this style gives its block of text.
pub fn Speech.is_fitted_to(self, style: Style) -> Bool {
  is_snug(@rx, @width, style.padding, style.outline_width)
    and is_snug(@ry, @height, style.padding, style.outline_width)
}

// The radius is the least that's above the padded side over √2, or `min_detail` if that's more.
// An outline lies inside the ellipse, so each unit of it after the first adds one. With less the
// text would spill out or be covered, and with more a page could wrongly be called impossible.
pub fn is_snug(radius: Radius, side: Length, padding: Margin, outline_width: OutlineWidth) -> Bool {
  padded = side + 2 * padding
  bare = radius - (outline_width - 1)
  bare >= min_detail
    and padded * padded < 2 * bare * bare
    and (bare == min_detail or 2 * (bare - 1) * (bare - 1) <= padded * padded)
}

// Faces belong to the page, since one may break out of its panel.
pub data Page {
  direction: Direction,
  style: Style,
  panels: List<Panel>,
  faces: List<Outline>,
  speeches: List<Speech>,
}
  where every i in 1..speeches.size { speeches[i - 1].turn < speeches[i].turn }
    and every i in 0..speeches.size { not speeches[i].joined or can_join(speeches, i) }
    and every i in 0..speeches.size { speeches[i].is_fitted_to(style) }

// Whether the speech at `index` follows one by the same speaker, in the same panel.
pub fn can_join(by_turn: [Speech], index: Int) -> Bool {
  0 < index < by_turn.size
    and by_turn[index - 1].panel.number == by_turn[index].panel.number
    and by_turn[index - 1].speaker == by_turn[index].speaker
}

// Every speech after the earlier of the two, as far as the later, is joined.
pub spec fn Page.are_chained(self, i: Int, j: Int) -> Bool {
  0 <= i < @speeches.size
    and 0 <= j < @speeches.size
    and every k in min(i, j) + 1..max(i, j) + 1 { @speeches[k].joined }
}

// The speeches at `start..end` in the page's list.
pub data Run { start: Size, end: Size }

// All that's joined to the speech at `index`, directly or not. A lone speech is a chain of one.
pub fn Page.chain_of(self, index: Size) -> Run {
  require index < @speeches.size
  claim result.start <= index < result.end <= @speeches.size
  claim every other in 0..@speeches.size {
    @are_chained(index, other) == (result.start <= other < result.end)
  }

  var start = index, end = index + 1
  while @speeches[start].joined { start -= 1 }
  while end < @speeches.size and @speeches[end].joined { end += 1 }
  Run { start, end }
}

// How messages refer to the speech.
pub fn Speech.name(self) -> Text { json.quote(@id) }

// The ellipse of least area around a block has radii of its sides over √2. This rounds that up,
// and makes room for the outline.
pub fn radius_for(side: Length, padding: Margin, outline_width: OutlineWidth) -> Radius {
  claim is_snug(result, side, padding, outline_width)

  padded = side + 2 * padding
  max((padded * padded / 2).isqrt() + 1, min_detail) + outline_width - 1
}

// The ellipse covers every spot of the speech's block of text and of the padding around it, when
// that's centered in it.
pub spec fn Speech.fits_in(self, ellipse: Ellipse, padding: Margin) -> Bool {
  every spot: Spot {
    if @block_covers(ellipse.center, padding, spot) { ellipse.covers(spot) }
  }
}

pub spec fn Speech.block_covers(self, center: Point, padding: Margin, spot: Spot) -> Bool {
  width = (@width + 2 * padding) * spot.scale
  height = (@height + 2 * padding) * spot.scale
  spot.scale > 0
    and -width <= 2 * (spot.x - center.x * spot.scale) <= width
    and -height <= 2 * (spot.y - center.y * spot.scale) <= height
}

pub fn Speech.ellipse_at(self, center: Point) -> Ellipse { Ellipse { center, rx: @rx, ry: @ry } }

// The text fits without the room that a thick outline adds.
pub proof fn text_fits(speech: Speech, style: Style, ellipse: Ellipse) {
  require speech.is_fitted_to(style)
  require ellipse.rx > speech.rx - style.outline_width
  require ellipse.ry > speech.ry - style.outline_width
  claim speech.fits_in(ellipse, style.padding)

  squares_grow(speech.rx - style.outline_width + 1, ellipse.rx)
  squares_grow(speech.ry - style.outline_width + 1, ellipse.ry)
  prove every spot: Spot {
    if speech.block_covers(ellipse.center, style.padding, spot) { ellipse.covers(spot) }
  } by {
    takes_half(
      spot.x - ellipse.center.x * spot.scale,
      spot.scale,
      speech.width + 2 * style.padding,
      ellipse.rx,
      ellipse.ry,
    )
    takes_half(
      spot.y - ellipse.center.y * spot.scale,
      spot.scale,
      speech.height + 2 * style.padding,
      ellipse.ry,
      ellipse.rx,
    )
  }
}

proof fn squares_grow(less: Int, more: Int) {
  require 0 <= less <= more
  claim square(less) <= square(more)
}

// Each axis takes up at most half of what the ellipse's equation allows.
proof fn takes_half(offset: Int, scale: Int, side: Int, radius: Int, other_radius: Int) {
  require -side * scale <= 2 * offset <= side * scale, square(side) <= 2 * square(radius)
  claim 2 * square(offset * other_radius) <= square(radius * other_radius * scale)

  mul_nonnegative(side * scale - 2 * offset, side * scale + 2 * offset)
  mul_monotonic(2 * square(offset), square(radius * scale), square(other_radius))
}
