// What a layout is, and what makes one valid. The module verify decides this from evidence.
import json { Json }
import ./geometry { Ellipse, Line, Point, Quadrilateral, Shape, Triangle, are_apart }
import ./outline { Outline, Side }
import ./page { Direction, Page, Speech }

pub data Tail { base: [Point; 2], tip: Point }

// A band from the previous balloon's ellipse to this one's.
pub data Link { from: [Point; 2], to: [Point; 2] }

// For each shape that a balloon has, lines that part it from every edge of its panel and of the
// faces, and from the shapes of every earlier speech. A link is also parted from its own balloon's
// tail, but not from the ellipse that it comes from.
pub data Evidence { ellipse: List<Line>, tail: List<Line>? = none, link: List<Line>? = none }

pub data Balloon {
  id: Text,
  ellipse: Ellipse,
  tail: Tail? = none,
  link: Link? = none,
  evidence: Evidence,
}

Evidence is Json { null_is_none = false }
Balloon is Json { null_is_none = false }

pub table Part | noun: Str {
  ellipse      | "balloon"
  tail         | "tail"
  link         | "link"
}

pub fn Tail.shape(self) -> Shape { :triangle(Triangle { a: @tip, b: @base[0], c: @base[1] }) }

pub fn Link.corners(self) -> Quadrilateral {
  Quadrilateral { a: @from[0], b: @from[1], c: @to[1], d: @to[0] }
}

pub fn Link.shape(self) -> Shape { :quadrilateral(@corners()) }

pub fn Balloon.shape(self, part: Part) -> Shape? {
  match part {
    :ellipse => :ellipse(@ellipse)
    :tail => @tail?.shape()
    :link => @link?.shape()
  }
}

pub fn Balloon.lines(self, part: Part) -> [Line]? {
  match part {
    :ellipse => @evidence.ellipse
    :tail => @evidence.tail
    :link => @evidence.link
  }
}

// The test of reading order. The second balloon either starts a new row, wholly below the first, or
// starts no higher than the first and is further along in the reading direction.
pub fn reads_before(direction: Direction, first: Ellipse, second: Ellipse) -> Bool {
  is_further_along = match direction {
    :left_to_right => second.center.x > first.center.x
    :right_to_left => second.center.x < first.center.x
  }

  second.top() >= first.bottom() or (second.top() >= first.top() and is_further_along)
}

// The eye never has to go back up, and no two balloons can be read in either order.
pub proof fn order_is_unambiguous(direction: Direction, first: Ellipse, second: Ellipse) {
  require reads_before(direction, first, second)
  claim second.center.y - second.ry >= first.center.y - first.ry
  claim not reads_before(direction, second, first)
}

// The tail grows out of the ellipse, from a base that's narrow but not in line with its tip.
pub spec fn is_attached(page: Page, ellipse: Ellipse, tail: Tail) -> Bool {
  ellipse.covers(tail.base[0].spot())
    and ellipse.covers(tail.base[1].spot())
    and not ellipse.covers(tail.tip.spot())
    and tail.base[0].is_within(page.style.tail_width, tail.base[1].spot())
    and geometry.turn(tail.tip, tail.base[0], tail.base[1]) != 0
}

// The link is convex, and has a narrow end in each ellipse.
pub spec fn is_linked(page: Page, previous: Ellipse, own: Ellipse, link: Link) -> Bool {
  previous.covers(link.from[0].spot())
    and previous.covers(link.from[1].spot())
    and own.covers(link.to[0].spot())
    and own.covers(link.to[1].spot())
    and link.from[0].is_within(page.style.tail_width, link.from[1].spot())
    and link.to[0].is_within(page.style.tail_width, link.to[1].spot())
    and link.corners().is_convex()
}

// A tip is rounded to whole units, so it may be this far off the line to the speaker.
pub const aim_tolerance = 1

// The line from the center to the speaker runs through the base and on to the tip. That ends near
// the speaker, or near an outline that keeps it from them: that of a face that they're in, or of a
// panel that they're not.
pub spec fn is_aimed(page: Page, speech: Speech, center: Point, tail: Tail) -> Bool {
  tip = tail.tip
  gap = page.style.tail_gap
  geometry.line_meets(center, speech.speaker, geometry.segment(tail.base[0], tail.base[1]))
    and tip.is_near(aim_tolerance, geometry.segment(center, speech.speaker))
    and (tip.is_within(gap, speech.speaker.spot())
      or (bars(speech.panel.outline, :outside, speech.speaker)
        and speech.panel.outline.is_near(gap, tip))
      or any face in page.faces {
        bars(face, :inside, speech.speaker) and face.is_near(gap, tip)
      })
}

// The speaker is on the side of the outline where no tail may go, or on the outline itself.
pub spec fn bars(outline: Outline, forbidden: Side, speaker: Point) -> Bool {
  outline.side_of_spot(speaker.spot()) == forbidden or outline.is_near(0, speaker)
}

pub spec fn is_well_placed(page: Page, speech: Speech, balloon: Balloon) -> Bool {
  balloon.id == speech.id
    and balloon.ellipse.rx == speech.rx
    and balloon.ellipse.ry == speech.ry
    and speech.fits_in(balloon.ellipse, page.style.padding)
    and is_in_the_clear(page, speech, :ellipse(balloon.ellipse))
    and if balloon.tail is some(tail) {
      is_attached(page, balloon.ellipse, tail)
        and is_aimed(page, speech, balloon.ellipse.center, tail)
        and is_in_the_clear(page, speech, tail.shape())
    }
}

// A joined speech's balloon has a link from the one before it, and any other has none.
pub spec fn is_well_linked(page: Page, layout: [Balloon], index: Int) -> Bool {
  0 <= index < layout.size == page.speeches.size
    and if layout[index].link is some(link) {
      page.speeches[index].joined
        and index > 0
        and is_linked(page, layout[index - 1].ellipse, layout[index].ellipse, link)
        and is_in_the_clear(page, page.speeches[index], link.shape())
        and layout[index].avoids(:link, layout[index], :tail)
    } else {
      not page.speeches[index].joined
    }
}

pub spec fn is_in_the_clear(page: Page, speech: Speech, shape: Shape) -> Bool {
  speech.panel.outline.has_on_side(:inside, shape)
    and every face in page.faces { face.has_on_side(:outside, shape) }
}

// A part that a balloon doesn't have touches nothing.
pub spec fn Balloon.avoids(self, part: Part, other: Balloon, other_part: Part) -> Bool {
  if @shape(part) is some(shape) and other.shape(other_part) is some(other_shape) {
    are_apart(shape, other_shape)
  }
}

// Of two speeches' shapes, only a link and the ellipse just before it may meet.
pub spec fn are_compatible(
  page: Page,
  first: Speech,
  earlier: Balloon,
  second: Speech,
  later: Balloon,
  are_adjacent: Bool,
) -> Bool {
  (every part: Part {
    every other: Part {
      later.avoids(part, earlier, other) or (are_adjacent and part == :link and other == :ellipse)
    }
  })
    and (first.panel.number != second.panel.number
      or reads_before(page.direction, earlier.ellipse, later.ellipse))
}

// Exactly one balloon in the chain of the speech at `index` has a tail.
pub spec fn has_one_tail(page: Page, layout: [Balloon], index: Int) -> Bool {
  any bearer in 0..layout.size { has_the_tail(page, layout, index, bearer) }
}

pub spec fn has_the_tail(page: Page, layout: [Balloon], index: Int, bearer: Int) -> Bool {
  page.are_chained(index, bearer) and every other in 0..layout.size {
    if page.are_chained(index, other) { (layout[other].tail is not none) == (other == bearer) }
  }
}

// A layout has one balloon for each speech, in speaking order.
pub spec fn is_valid(page: Page, layout: [Balloon]) -> Bool {
  layout.size == page.speeches.size
    and (every i in 0..layout.size { is_well_placed(page, page.speeches[i], layout[i]) })
    and (every i in 0..layout.size { is_well_linked(page, layout, i) })
    and (every i in 0..layout.size { page.speeches[i].joined or has_one_tail(page, layout, i) })
    and every j in 0..layout.size {
      every i in 0..j {
        are_compatible(page, page.speeches[i], layout[i], page.speeches[j], layout[j], i + 1 == j)
      }
    }
}
