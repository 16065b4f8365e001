// What a letterer can count on in a valid layout, worded from their side.
//
// `rules.is_valid` shares helpers with the code that checks it, such as `Tail.shape`,
// `Outline.edge` and `reads_before`. These lemmas start again from the numbers in the files, so
// that a slip in one of those helpers, or a rule that's dropped, leaves a lemma unproved.
import ./blemishes
import ./geometry { Ellipse, Point, Quadrilateral, Spot, Triangle }
import ./outline { Outline }
import ./page { Page, text_fits }
import ./rules { Balloon, Link, Tail, is_valid }

spec fn inks(balloon: Balloon, spot: Spot) -> Bool {
  body_inks(balloon, spot) or link_inks(balloon, spot)
}

spec fn link_inks(balloon: Balloon, spot: Spot) -> Bool {
  balloon.link is some(link)
    and Quadrilateral { a: link.from[0], b: link.from[1], c: link.to[1], d: link.to[0] }.covers(
      spot
    )
}

spec fn body_inks(balloon: Balloon, spot: Spot) -> Bool {
  balloon.ellipse.covers(spot) or tail_inks(balloon, spot)
}

spec fn tail_inks(balloon: Balloon, spot: Spot) -> Bool {
  balloon.tail is some(tail)
    and Triangle { a: tail.tip, b: tail.base[0], c: tail.base[1] }.covers(spot)
}

spec fn is_between(spot: Spot, from: Point, to: Point) -> Bool {
  Triangle { a: from, b: to, c: to }.covers(spot)
}

spec fn is_on_line(spot: Spot, outline: Outline) -> Bool {
  corners = outline.corners
  is_between(spot, corners[corners.size - 1], corners[0])
    or any i in 0..corners.size - 1 { is_between(spot, corners[i], corners[i + 1]) }
}

pub proof fn no_face_is_touched(page: Page, layout: [Balloon], i: Size, face: Size, spot: Spot) {
  require is_valid(page, layout), i < layout.size, face < page.faces.size, inks(layout[i], spot)
  claim page.faces[face].side_of_spot(spot) == :outside and not is_on_line(spot, page.faces[face])
}

pub proof fn nothing_leaves_its_panel(page: Page, layout: [Balloon], i: Size, spot: Spot) {
  require is_valid(page, layout), i < layout.size, inks(layout[i], spot)

  spec border = page.speeches[i].panel.outline

  claim border.side_of_spot(spot) == :inside and not is_on_line(spot, border)
}

pub proof fn no_two_speeches_touch(page: Page, layout: [Balloon], i: Size, j: Size, spot: Spot) {
  require is_valid(page, layout), i < layout.size, j < layout.size, i != j
  claim not (body_inks(layout[i], spot) and body_inks(layout[j], spot))

  parts_are_apart(page, layout, min(i, j), max(i, j), spot)
}

// This spells out `rules.are_compatible` for each pair of parts.
proof fn parts_are_apart(page: Page, layout: [Balloon], i: Size, j: Size, spot: Spot) {
  require is_valid(page, layout), i < j < layout.size
  claim not (inks(layout[i], spot) and body_inks(layout[j], spot))
  claim if link_inks(layout[j], spot) {
    not tail_inks(layout[i], spot)
      and not link_inks(layout[i], spot)
      and (i + 1 == j or not layout[i].ellipse.covers(spot))
  }

  (earlier, later) = (layout[i], layout[j])
  prove rules.are_compatible(page, page.speeches[i], earlier, page.speeches[j], later, i + 1 == j)
}

// Here `j` may be the link's own balloon.
pub proof fn links_touch_only_their_ellipses(
  page: Page,
  layout: [Balloon],
  i: Size,
  j: Size,
  spot: Spot,
) {
  require is_valid(page, layout), i < layout.size, j < layout.size, link_inks(layout[i], spot)
  claim not tail_inks(layout[j], spot)
  claim if link_inks(layout[j], spot) { j == i }
  claim if layout[j].ellipse.covers(spot) { j == i or j == i - 1 }

  if i != j { parts_are_apart(page, layout, min(i, j), max(i, j), spot) }
}

pub proof fn links_are_where_the_page_asks(page: Page, layout: [Balloon], i: Size) {
  require is_valid(page, layout), i < layout.size
  claim (layout[i].link is not none) == page.speeches[i].joined
}

// A link meets two ellipses of one speaker, and nobody has a turn between them.
pub proof fn links_join_turns_in_a_row(page: Page, layout: [Balloon], i: Size, link: Link) {
  require is_valid(page, layout), i < layout.size, layout[i].link == link
  claim i > 0 and page.speeches[i - 1].speaker == page.speeches[i].speaker
  claim every other in page.speeches {
    not (page.speeches[i - 1].turn < other.turn < page.speeches[i].turn)
  }

  claim link_inks(layout[i], link.from[0].spot())
    and layout[i - 1].ellipse.covers(link.from[0].spot())
  claim link_inks(layout[i], link.to[0].spot()) and layout[i].ellipse.covers(link.to[0].spot())

  prove link.corners()
    .blends_to(geometry.FourWeights { a: 1, b: 0, c: 0, d: 0 }, link.from[0].spot())
  prove link.corners().blends_to(geometry.FourWeights { a: 0, b: 0, c: 0, d: 1 }, link.to[0].spot())
}

// A reader can get from one balloon to the other along links.
spec fn links_lead(layout: [Balloon], i: Int, j: Int) -> Bool {
  every k in 0..layout.size {
    if i < k <= j or j < k <= i { layout[k].link is not none }
  }
}

spec fn is_only_tail_in_reach(layout: [Balloon], i: Int, j: Int) -> Bool {
  every k in 0..layout.size {
    (links_lead(layout, i, k) and layout[k].tail is not none) == (k == j)
  }
}

// `tails_point_at_speakers` then says where that tail points.
pub proof fn links_lead_to_one_tail(page: Page, layout: [Balloon], i: Size) {
  require is_valid(page, layout), i < layout.size
  claim any j in 0..layout.size {
    is_only_tail_in_reach(layout, i, j) and page.speeches[j].speaker == page.speeches[i].speaker
  }

  decreases i

  if page.speeches[i].joined {
    links_lead_to_one_tail(page, layout, i - 1)
  } else {
    prove every k in 0..layout.size { links_lead(layout, i, k) == page.are_chained(i, k) }
    prove every j in 0..layout.size {
      if rules.has_the_tail(page, layout, i, j) {
        is_only_tail_in_reach(layout, i, j) and page.speeches[j].speaker == page.speeches[i].speaker
      }
    } by {
      chains_have_one_speaker(page, i, j)
    }
  }
}

proof fn chains_have_one_speaker(page: Page, i: Int, j: Int) {
  require i <= j, page.are_chained(i, j)
  claim page.speeches[i].speaker == page.speeches[j].speaker
  decreases j

  if i < j { chains_have_one_speaker(page, i, j - 1) }
}

// This goes by the turns, and not by the order of the lists.
pub proof fn replies_are_read_later(page: Page, layout: [Balloon], i: Size, j: Size) {
  require is_valid(page, layout), i < layout.size, j < layout.size
  require page.speeches[i].turn < page.speeches[j].turn
  require page.speeches[i].panel.number == page.speeches[j].panel.number

  spec remark = layout[i].ellipse
  spec reply = layout[j].ellipse
  spec share_a_row = reply.center.y - reply.ry < remark.center.y + remark.ry

  claim reply.center.y - reply.ry >= remark.center.y - remark.ry
  claim if share_a_row and page.direction == :left_to_right { reply.center.x > remark.center.x }
  claim if share_a_row and page.direction == :right_to_left { reply.center.x < remark.center.x }
}

pub proof fn no_text_spills(page: Page, layout: [Balloon], i: Size, spot: Spot) {
  require is_valid(page, layout), i < page.speeches.size
  claim i < layout.size and layout[i].id == page.speeches[i].id
  claim if page.speeches[i].block_covers(layout[i].ellipse.center, page.style.padding, spot) {
    layout[i].ellipse.covers(spot)
  }
}

// Each ellipse has room for its whole outline, with white to spare. The text and padding are all in
// that white, with one unit added to its radii, which is just as it is with the thinnest outline.
pub proof fn outlines_leave_room_for_text(page: Page, layout: [Balloon], i: Size, spot: Spot) {
  require is_valid(page, layout), i < layout.size

  spec outer = layout[i].ellipse
  spec line = page.style.outline_width
  spec inner = Ellipse { ..outer, rx: outer.rx - line + 1, ry: outer.ry - line + 1 }

  claim outer.rx > line and outer.ry > line
  claim if page.speeches[i].block_covers(outer.center, page.style.padding, spot) {
    inner.covers(spot)
  }

  text_fits(page.speeches[i], page.style, inner)
}

spec fn is_in_line(spot: Spot, from: Point, to: Point) -> Bool {
  (to.x - from.x) * (spot.y - from.y * spot.scale)
    == (to.y - from.y) * (spot.x - from.x * spot.scale)
}

// The line from the center to the speaker runs the length of the tail, from its base to its tip.
pub proof fn tails_point_at_speakers(page: Page, layout: [Balloon], i: Size, tail: Tail) {
  require is_valid(page, layout), i < layout.size, layout[i].tail == tail

  spec center = layout[i].ellipse.center
  spec speaker = page.speeches[i].speaker

  claim any spot: Spot {
    is_between(spot, tail.base[0], tail.base[1]) and is_in_line(spot, center, speaker)
  }

  claim any spot: Spot {
    is_between(spot, center, speaker) and tail.tip.is_within(1, spot)
  }
}

// With no warning, nothing is drawn on a smaller panel or its border.
pub proof fn no_inset_is_covered_unannounced(
  page: Page,
  layout: [Balloon],
  i: Size,
  at: Size,
  spot: Spot,
) {
  require is_valid(page, layout), i < layout.size, at < page.panels.size, inks(layout[i], spot)

  spec inset = page.panels[at].outline

  require inset.double_area() < page.speeches[i].panel.outline.double_area()

  claim if blemishes.find(page, layout).is_empty() {
    inset.side_of_spot(spot) == :outside and not is_on_line(spot, inset)
  }

  found = blemishes.find(page, layout)
  part: rules.Part = if layout[i].ellipse.covers(spot) {
    :ellipse
  } else if tail_inks(layout[i], spot) {
    :tail
  } else {
    :link
  }

  prove found.has(:covers_inset(i, part, at))
    == blemishes.Blemish.covers_inset(i, part, at).is_in(page, layout)
}
