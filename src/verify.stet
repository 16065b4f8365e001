// Checks a layout against its evidence, in whole numbers. It trusts nothing that the search did.
import ./geometry { Ellipse, Point, are_apart }
import ./page { Page, Speech, text_fits }
import ./rules { Balloon, Part, Tail }

// Something that's wrong with a balloon, or that its evidence doesn't rule out.
pub type Flaw =
  | missing
  | wrong_size
  | tail_malformed
  | tail_misaimed
  | leaves_panel(Part)
  | covers_face(Part, face: Size)
  | touches(Part, earlier: Size, Part)
  | out_of_order(earlier: Size)

// Speeches and faces are given by their positions in the page's lists.
pub type Fault = wrong_count | flawed(speech: Size, Flaw)

pub fn faults(page: Page, layout: [Balloon]) -> List<Fault> {
  claim if result.is_empty() { rules.is_valid(page, layout) }
  claim never panics

  if layout.size != page.speeches.size { return [:wrong_count] }
  var found = List<Fault>()
  for later, balloon in layout {
    if own_flaw(page, page.speeches[later], balloon) is some(flaw) {
      found.push(:flawed(later, flaw))
    }

    found.append(clashes(page, layout, later))
  }

  found
}

fn own_flaw(page: Page, speech: Speech, balloon: Balloon) -> Flaw? {
  claim if result is none { rules.is_well_placed(page, speech, balloon) }

  if balloon.id != speech.id { return :missing }
  if balloon.ellipse != speech.ellipse_at(balloon.ellipse.center) { return :wrong_size }
  proof text_fits(speech, balloon.ellipse)
  if trespass(page, speech, balloon, :ellipse) is some(flaw) { return flaw }
  if trespass(page, speech, balloon, :tail) is some(flaw) { return flaw }
  if not is_attached(page, balloon.ellipse, balloon.tail) { return :tail_malformed }
  if not is_aimed(page, speech, balloon.ellipse.center, balloon.tail) { return :tail_misaimed }
  none
}

fn trespass(page: Page, speech: Speech, balloon: Balloon, part: Part) -> Flaw? {
  claim if result is none { rules.is_in_the_clear(page, speech, balloon.shape(part)) }

  shape = balloon.shape(part)
  lines = balloon.lines(part)
  if not speech.panel.outline.confirms_side(:inside, shape, lines) { return :leaves_panel(part) }
  covered = try page.faces.find_where(face => not face.confirms_side(:outside, shape, lines))
  :covers_face(part, covered)
}

pub fn is_attached(page: Page, ellipse: Ellipse, tail: Tail) -> Bool {
  claim result == rules.is_attached(page, ellipse, tail)

  [left, right] = tail.base
  ellipse.contains(left)
    and ellipse.contains(right)
    and not ellipse.contains(tail.tip)
    and left.distance_squared(right) <= page.style.tail_width * page.style.tail_width
    and geometry.turn(tail.tip, left, right) != 0
}

pub fn is_aimed(page: Page, speech: Speech, center: Point, tail: Tail) -> Bool {
  claim if result { rules.is_aimed(page, speech, center, tail) }

  tip = tail.tip
  gap = page.style.tail_gap
  border = speech.panel.outline
  geometry.passes_between(center, speech.speaker, tail.base)
    and tip.reaches_segment(rules.aim_tolerance, center, speech.speaker)
    and (tip.distance_squared(speech.speaker) <= gap * gap
      or (border.side_includes(:outside, speech.speaker) and border.passes_within(gap, tip))
      or page.faces.any(
        face => face.side_includes(:inside, speech.speaker) and face.passes_within(gap, tip)
      ))
}

// The faults between one balloon and those before it.
fn clashes(page: Page, layout: [Balloon], later: Size) -> List<Fault> {
  require later < layout.size, layout.size == page.speeches.size
  claim if result.is_empty() {
    every i in 0..later {
      rules.are_compatible(page, page.speeches[i], layout[i], page.speeches[later], layout[later])
    }
  }

  var found = List<Fault>()
  for earlier in 0..later {
    if clash(page, layout, earlier, later) is some(flaw) { found.push(:flawed(later, flaw)) }
  }

  found
}

fn clash(page: Page, layout: [Balloon], earlier: Size, later: Size) -> Flaw? {
  require earlier < later < layout.size, layout.size == page.speeches.size
  claim if result is none {
    rules.are_compatible(
      page,
      page.speeches[earlier],
      layout[earlier],
      page.speeches[later],
      layout[later],
    )
  }

  first = layout[earlier]
  second = layout[later]
  if not is_parted(second, :ellipse, first, :ellipse) {
    return :touches(:ellipse, earlier, :ellipse)
  }

  if not is_parted(second, :ellipse, first, :tail) { return :touches(:ellipse, earlier, :tail) }
  if not is_parted(second, :tail, first, :ellipse) { return :touches(:tail, earlier, :ellipse) }
  if not is_parted(second, :tail, first, :tail) { return :touches(:tail, earlier, :tail) }

  share_panel = page.speeches[earlier].panel.number == page.speeches[later].panel.number
  if share_panel and not rules.reads_before(page.direction, first.ellipse, second.ellipse) {
    return :out_of_order(earlier)
  }

  none
}

fn is_parted(balloon: Balloon, part: Part, other: Balloon, other_part: Part) -> Bool {
  claim if result { are_apart(balloon.shape(part), other.shape(other_part)) }

  balloon.lines(part).any(line => line.separates(balloon.shape(part), other.shape(other_part)))
}

// Weak evidence looks the same as bad geometry, so these say "may".
pub fn Fault.describe(self, page: Page) -> Text {
  :flawed(index, flaw) = self else return "there isn't one balloon for each speech"
  name = page.speeches[index].name()
  match flaw {
    :missing => "balloon {index + 1} should be that of {name}"
    :wrong_size => "the ellipse of {name} isn't the one that fits its text"
    :tail_malformed => "the tail of {name} isn't a narrow triangle that leads out of its balloon"
    :tail_misaimed => "the tail of {name} doesn't lead to its speaker"
    :leaves_panel(part) => "the {part.noun} of {name} may leave its panel"
    :covers_face(part, face) => "the {part.noun} of {name} may cover face {face + 1}"
    :touches(part, earlier, other) =>
      "the {part.noun} of {name} may touch the {other.noun} of {page.speeches[earlier].name()}"
    :out_of_order(earlier) => "{name} isn't read after {page.speeches[earlier].name()}"
  }
}

pub fn Fault.speeches(self) -> List<Size> {
  match self {
    :wrong_count => []
    :flawed(later, :touches(_, earlier, _) | :out_of_order(earlier)) => [earlier, later]
    :flawed(index, _) => [index]
  }
}
