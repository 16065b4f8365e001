// What a letterer can count on in a valid layout, worded from their side.
//
// `rules.is_valid` shares helpers with the code that checks it, such as `Tail.shape`,
// `Outline.edge` and `reads_before`. These lemmas start again from the numbers in the files, so
// that a slip in one of those helpers, or a rule that's dropped, leaves a lemma unproved.
import ./geometry { Point, Spot, Triangle }
import ./outline { Outline }
import ./page { Page }
import ./rules { Balloon, Tail, is_valid }

spec fn inks(balloon: Balloon, spot: Spot) -> Bool {
  balloon.ellipse.covers(spot) or tail_inks(balloon, spot)
}

spec fn tail_inks(balloon: Balloon, spot: Spot) -> Bool {
  balloon.tail is some(tail)
    and Triangle { a: tail.tip, b: tail.base[0], c: tail.base[1] }.covers(spot)
}

spec fn is_between(spot: Spot, from: Point, to: Point) -> Bool {
  Triangle { a: from, b: to, c: to }.covers(spot)
}

spec fn is_on_line(spot: Spot, outline: Outline) -> Bool {
  corners = outline.corners
  is_between(spot, corners[corners.size - 1], corners[0])
    or any i in 0..corners.size - 1 { is_between(spot, corners[i], corners[i + 1]) }
}

pub proof fn no_face_is_touched(page: Page, layout: [Balloon], i: Size, face: Size, spot: Spot) {
  require is_valid(page, layout), i < layout.size, face < page.faces.size, inks(layout[i], spot)
  claim page.faces[face].side_of_spot(spot) == :outside and not is_on_line(spot, page.faces[face])
}

pub proof fn nothing_leaves_its_panel(page: Page, layout: [Balloon], i: Size, spot: Spot) {
  require is_valid(page, layout), i < layout.size, inks(layout[i], spot)

  spec border = page.speeches[i].panel.outline

  claim border.side_of_spot(spot) == :inside and not is_on_line(spot, border)
}

pub proof fn no_two_speeches_touch(page: Page, layout: [Balloon], i: Size, j: Size, spot: Spot) {
  require is_valid(page, layout), i < layout.size, j < layout.size, i != j
  claim not (inks(layout[i], spot) and inks(layout[j], spot))
}

// This goes by the turns, and not by the order of the lists.
pub proof fn replies_are_read_later(page: Page, layout: [Balloon], i: Size, j: Size) {
  require is_valid(page, layout), i < layout.size, j < layout.size
  require page.speeches[i].turn < page.speeches[j].turn
  require page.speeches[i].panel.number == page.speeches[j].panel.number

  spec remark = layout[i].ellipse
  spec reply = layout[j].ellipse
  spec share_a_row = reply.center.y - reply.ry < remark.center.y + remark.ry

  claim reply.center.y - reply.ry >= remark.center.y - remark.ry
  claim if share_a_row and page.direction == :left_to_right { reply.center.x > remark.center.x }
  claim if share_a_row and page.direction == :right_to_left { reply.center.x < remark.center.x }
}

pub proof fn no_text_spills(page: Page, layout: [Balloon], i: Size, spot: Spot) {
  require is_valid(page, layout), i < page.speeches.size
  claim i < layout.size and layout[i].id == page.speeches[i].id
  claim if page.speeches[i].block_covers(layout[i].ellipse.center, spot) {
    layout[i].ellipse.covers(spot)
  }
}

spec fn is_in_line(spot: Spot, from: Point, to: Point) -> Bool {
  (to.x - from.x) * (spot.y - from.y * spot.scale)
    == (to.y - from.y) * (spot.x - from.x * spot.scale)
}

// The line from the center to the speaker runs the length of the tail, from its base to its tip.
pub proof fn tails_point_at_speakers(page: Page, layout: [Balloon], i: Size, tail: Tail) {
  require is_valid(page, layout), i < layout.size, layout[i].tail == tail

  spec center = layout[i].ellipse.center
  spec speaker = page.speeches[i].speaker

  claim any spot: Spot {
    is_between(spot, tail.base[0], tail.base[1]) and is_in_line(spot, center, speaker)
  }

  claim any spot: Spot {
    is_between(spot, center, speaker) and tail.tip.is_within(1, spot)
  }
}
