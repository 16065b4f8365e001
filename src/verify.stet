// Checks a layout against its evidence, in whole numbers. It trusts nothing that the search did.
import ./geometry { Ellipse, Point }
import ./page { Page, Speech, text_fits }
import ./rules { Balloon, Link, Part, Tail }

// Something that's wrong with a balloon, or that its evidence doesn't rule out.
pub type Flaw =
  | missing
  | wrong_size
  | tail_malformed
  | tail_misaimed
  | no_tail
  | second_tail(earlier: Size)
  | no_link
  | stray_link
  | link_malformed
  | link_touches_own_tail
  | stray_evidence(Part)
  | leaves_panel(Part)
  | covers_face(Part, face: Size)
  | touches(Part, earlier: Size, Part)
  | out_of_order(earlier: Size)

// Speeches and faces are given by their positions in the page's lists.
pub type Fault = wrong_count | flawed(speech: Size, Flaw)

pub fn faults(page: Page, layout: [Balloon]) -> List<Fault> {
  claim if result.is_empty() { rules.is_valid(page, layout) }
  claim never panics

  if layout.size != page.speeches.size { return [:wrong_count] }
  var found = List<Fault>()
  for later, balloon in layout {
    if own_flaw(page, page.speeches[later], balloon) is some(flaw) {
      found.push(:flawed(later, flaw))
    }

    if link_flaw(page, layout, later) is some(flaw) { found.push(:flawed(later, flaw)) }
    if not page.speeches[later].joined and tail_count_fault(page, layout, later) is some(fault) {
      found.push(fault)
    }

    found.append(clashes(page, layout, later))
  }

  found
}

fn own_flaw(page: Page, speech: Speech, balloon: Balloon) -> Flaw? {
  require speech.is_fitted_to(page.style)
  claim if result is none { rules.is_well_placed(page, speech, balloon) }

  if balloon.id != speech.id { return :missing }
  if balloon.ellipse != speech.ellipse_at(balloon.ellipse.center) { return :wrong_size }
  proof text_fits(speech, page.style, balloon.ellipse)
  if trespass(page, speech, balloon, :ellipse) is some(flaw) { return flaw }
  if trespass(page, speech, balloon, :tail) is some(flaw) { return flaw }
  tail = try balloon.tail
  if not is_attached(page, balloon.ellipse, tail) { return :tail_malformed }
  if not is_aimed(page, speech, balloon.ellipse.center, tail) { return :tail_misaimed }
  none
}

fn link_flaw(page: Page, layout: [Balloon], index: Size) -> Flaw? {
  require index < layout.size, layout.size == page.speeches.size
  claim if result is none { rules.is_well_linked(page, layout, index) }

  speech = page.speeches[index]
  balloon = layout[index]
  if speech.joined and balloon.link is none { return :no_link }
  if not speech.joined and balloon.link is not none { return :stray_link }
  if trespass(page, speech, balloon, :link) is some(flaw) { return flaw }
  link = try balloon.link
  if not is_linked(page, layout[index - 1].ellipse, balloon.ellipse, link) {
    return :link_malformed
  }

  if not is_parted(balloon, :link, balloon, :tail) { return :link_touches_own_tail }
  none
}

fn trespass(page: Page, speech: Speech, balloon: Balloon, part: Part) -> Flaw? {
  claim if result is none and balloon.shape(part) is some(drawn) {
    rules.is_in_the_clear(page, speech, drawn)
  }

  shape = balloon.shape(part) else {
    return if balloon.lines(part) is none { none } else { :stray_evidence(part) }
  }

  lines = balloon.lines(part) else return :leaves_panel(part)
  if not speech.panel.outline.confirms_side(:inside, shape, lines) { return :leaves_panel(part) }
  covered = try page.faces.find_where(face => not face.confirms_side(:outside, shape, lines))
  :covers_face(part, covered)
}

pub fn is_attached(page: Page, ellipse: Ellipse, tail: Tail) -> Bool {
  claim result == rules.is_attached(page, ellipse, tail)

  is_rooted(page, ellipse, tail.base)
    and not ellipse.contains(tail.tip)
    and geometry.turn(tail.tip, tail.base[0], tail.base[1]) != 0
}

pub fn is_linked(page: Page, previous: Ellipse, own: Ellipse, link: Link) -> Bool {
  claim result == rules.is_linked(page, previous, own, link)

  is_rooted(page, previous, link.from)
    and is_rooted(page, own, link.to)
    and link.corners().is_convex()
}

// Whether a tail's base, or a link's end, is narrow and in the ellipse.
fn is_rooted(page: Page, ellipse: Ellipse, corners: [Point; 2]) -> Bool {
  [left, right] = corners
  ellipse.contains(left)
    and ellipse.contains(right)
    and left.distance_squared(right) <= page.style.tail_width * page.style.tail_width
}

pub fn is_aimed(page: Page, speech: Speech, center: Point, tail: Tail) -> Bool {
  claim if result { rules.is_aimed(page, speech, center, tail) }

  tip = tail.tip
  gap = page.style.tail_gap
  border = speech.panel.outline
  geometry.passes_between(center, speech.speaker, tail.base)
    and tip.reaches_segment(rules.aim_tolerance, center, speech.speaker)
    and (tip.distance_squared(speech.speaker) <= gap * gap
      or (border.side_includes(:outside, speech.speaker) and border.passes_within(gap, tip))
      or page.faces.any(
        face => face.side_includes(:inside, speech.speaker) and face.passes_within(gap, tip)
      ))
}

fn tail_count_fault(page: Page, layout: [Balloon], first: Size) -> Fault? {
  require first < layout.size, layout.size == page.speeches.size
  claim if result is none { rules.has_one_tail(page, layout, first) }

  chain = page.chain_of(first)
  var bearer: Size? = none
  for index in chain.start..chain.end {
    invariant if bearer is some(found) { chain.start <= found < index }
    invariant every other in chain.start..index {
      (layout[other].tail is not none) == (bearer == other)
    }

    if layout[index].tail is none { continue }
    if bearer is some(earlier) { return :flawed(index, :second_tail(earlier)) }
    bearer = index
  }

  prove if bearer is some(only) { rules.has_the_tail(page, layout, first, only) }
  if bearer is none { :flawed(first, :no_tail) } else { none }
}

// The faults between one balloon and those before it.
fn clashes(page: Page, layout: [Balloon], later: Size) -> List<Fault> {
  require later < layout.size, layout.size == page.speeches.size
  claim if result.is_empty() {
    every i in 0..later {
      rules.are_compatible(
        page,
        page.speeches[i],
        layout[i],
        page.speeches[later],
        layout[later],
        i + 1 == later,
      )
    }
  }

  var found = List<Fault>()
  for earlier in 0..later {
    if clash(page, layout, earlier, later) is some(flaw) { found.push(:flawed(later, flaw)) }
  }

  found
}

fn clash(page: Page, layout: [Balloon], earlier: Size, later: Size) -> Flaw? {
  require earlier < later < layout.size, layout.size == page.speeches.size
  claim if result is none {
    rules.are_compatible(
      page,
      page.speeches[earlier],
      layout[earlier],
      page.speeches[later],
      layout[later],
      earlier + 1 == later,
    )
  }

  first = layout[earlier]
  second = layout[later]
  for part in Part.all {
    for other in Part.all {
      if earlier + 1 == later and part == :link and other == :ellipse { continue }
      if not is_parted(second, part, first, other) { return :touches(part, earlier, other) }
    }
  }

  share_panel = page.speeches[earlier].panel.number == page.speeches[later].panel.number
  if share_panel and not rules.reads_before(page.direction, first.ellipse, second.ellipse) {
    return :out_of_order(earlier)
  }

  none
}

fn is_parted(balloon: Balloon, part: Part, other: Balloon, other_part: Part) -> Bool {
  claim if result { balloon.avoids(part, other, other_part) }

  shape = balloon.shape(part) else return true
  obstacle = other.shape(other_part) else return true
  balloon.lines(part) is some(lines) and lines.any(line => line.separates(shape, obstacle))
}

// Weak evidence looks the same as bad geometry, so these say "may".
pub fn Fault.describe(self, page: Page) -> Text {
  :flawed(index, flaw) = self else return "there isn't one balloon for each speech"
  name = page.speeches[index].name()
  match flaw {
    :missing => "balloon {index + 1} should be that of {name}"
    :wrong_size => "the ellipse of {name} isn't the one that fits its text"
    :tail_malformed => "the tail of {name} isn't a narrow triangle that leads out of its balloon"
    :tail_misaimed => "the tail of {name} doesn't lead to its speaker"
    :no_tail => "neither {name} nor any balloon that's joined to it has a tail"
    :second_tail(earlier) =>
      "{page.speeches[earlier].name()} and {name} both have a tail, though they're in one chain"
    :no_link => "{name} is joined, but has no link"
    :stray_link => "{name} has a link, but isn't joined"
    :link_malformed => "the link of {name} isn't a narrow, convex band between its two balloons"
    :link_touches_own_tail => "the link of {name} may touch the tail of {name}"
    :stray_evidence(part) => "{name} has evidence for a {part.noun}, but no {part.noun}"
    :leaves_panel(part) => "the {part.noun} of {name} may leave its panel"
    :covers_face(part, face) => "the {part.noun} of {name} may cover face {face + 1}"
    :touches(part, earlier, other) =>
      "the {part.noun} of {name} may touch the {other.noun} of {page.speeches[earlier].name()}"
    :out_of_order(earlier) => "{name} isn't read after {page.speeches[earlier].name()}"
  }
}

pub fn Fault.speeches(self) -> List<Size> {
  match self {
    :wrong_count => []
    :flawed(later, :touches(_, earlier, _) | :out_of_order(earlier) | :second_tail(earlier)) => [
      earlier,
      later,
    ]
    :flawed(index, _) => [index]
  }
}
