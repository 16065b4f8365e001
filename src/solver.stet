// Solves a page. The search proposes a layout, and the exact check decides.
//
// The verdict is reached with no thought of blemishes or of silent panels, so neither can cost a
// page its layout. Only then is the layout polished.
import ./annealing { Attempt }
import ./blemishes
import ./evidence
import ./page { Page }
import ./polishing { polish }
import ./refuter
import ./report { GaveUp, Impossible, Layout, Problem, Report, Unsolved, are_sound }
import ./rules { Balloon, Evidence, Link, Tail }
import ./scoring { Placement, score_pair }
import ./search { search, search_with }
import ./sizes { Sizes }
import ./verify { Fault }

pub fn solve(page: Page) -> Report {
  claim if result is :solved(layout) { rules.is_valid(page, layout.balloons) }
  claim if result is :unsolved(unsolved) { are_sound(page, unsolved.problems) }

  groups = arrange(page)
  var problems = List<Problem>()
  for group in groups.sorted_by(group => group.excerpt.speeches[0].turn) {
    if not group.faults.is_empty() { problems.append(explain(page, group.excerpt, group.faults)) }
  }

  if not problems.is_empty() { return :unsolved(Unsolved { problems }) }

  balloons = with_evidence(page, placements_of(groups))
  faults = verify.faults(page, balloons)
  if faults.is_empty() {
    return :solved(Layout { balloons: polished(page, groups, balloons) })
  }

  :unsolved(Unsolved { problems: explain(page, page, faults) })
}

// Panels that were searched together. `excerpt` is the page with only their speeches.
type Group {
  panels: List<Size>,
  excerpt: Page,
  attempt: Attempt,
  balloons: List<Balloon>,
  faults: List<Fault>,
}

fn Group.new(page: Page, take panels: List<Size>) -> Group {
  speeches = page.speeches.filter(speech => panels.has(speech.panel.number))
  excerpt = Page { ..page, speeches }
  Group.checked(panels, excerpt, search(excerpt))
}

fn Group.checked(take panels: List<Size>, take excerpt: Page, take attempt: Attempt) -> Group {
  balloons = with_evidence(excerpt, attempt.placements)
  faults = verify.faults(excerpt, balloons)
  Group { panels, excerpt, attempt, balloons, faults }
}

// The same panels with another layout, if that's one that fits.
fn Group.redone(self, take attempt: Attempt) -> Group? {
  if attempt.score.faults > 0 { return none }
  group = Group.checked(@panels, @excerpt, attempt)
  if group.faults.is_empty() { group } else { none }
}

fn Group.blemish_count(self) -> Size { blemishes.find(@excerpt, @balloons).size }

// A failed attempt may spill out of its panel, and its neighbors aren't to blame for that.
fn Group.collides_with(self, other: Group, page: Page) -> Bool {
  @faults.is_empty()
    and other.faults.is_empty()
    and @attempt.placements.any(
      mine => other.attempt.placements.any(
        theirs => score_pair(page, Sizes(page.style), mine, theirs).faults > 0
      )
    )
}

// Those of the groups that have a layout, in speaking order.
fn placements_of(groups: [Group]) -> List<Placement> {
  var placements = List<Placement>()
  for group in groups {
    if group.faults.is_empty() { placements.extend(group.attempt.placements) }
  }

  placements.sorted_by(placement => placement.panel)
}

// Searches each panel alone, from the smallest up, so that it's the host that goes around an
// inset's balloons. If it can't, it's searched together with the panels that got in its way.
fn arrange(page: Page) -> List<Group> {
  var panels = page.speeches.map(speech => speech.panel)
  panels.dedup_by(panel => panel.number)
  var groups = List<Group>()
  for panel in panels.sorted_by(panel => panel.outline.double_area()) {
    var group = Group(page, [panel.number])
    if groups.any(other => other.collides_with(group, page)) {
      attempt = search_with(group.excerpt, group.attempt.sizes, placements_of(groups))
      if group.redone(attempt) is some(aside) { group = aside }
    }

    while groups.find_where(other => other.collides_with(group, page)) is some(index) {
      group = Group(page, groups.remove(index).panels + group.panels)
    }

    groups.push(group)
  }

  groups
}

// `balloons` is the groups' layout. The hosts go first, to get out of their insets' way.
fn polished(page: Page, take groups: List<Group>, take balloons: List<Balloon>) -> List<Balloon> {
  claim if rules.is_valid(page, old balloons) { rules.is_valid(page, result) }

  var has_changed = false
  for index in reverse 0..groups.size {
    group = groups[index]
    neighbors = placements_of(groups[..index]) + placements_of(groups[index + 1..])
    attempt = polish(group.excerpt, group.attempt, neighbors) else continue
    if group.redone(attempt) is some(better) and better.blemish_count() <= group.blemish_count() {
      groups[index] = better
      has_changed = true
    }
  }

  if not has_changed { return balloons }
  layout = with_evidence(page, placements_of(groups))
  if verify.faults(page, layout).is_empty() { layout } else { balloons }
}

fn with_evidence(page: Page, placements: [Placement]) -> List<Balloon> {
  var balloons = List<Balloon>()
  for index, Placement { ellipse, bears_tail, tail, link, .. } in placements {
    // Where there was no room for a tail or a link, the check refuses a dot and so names the
    // balloon.
    dot = [ellipse.center; 2]
    balloons.push(Balloon {
      id: page.speeches[index].id,
      ellipse,
      tail: if bears_tail { tail else Tail { base: dot, tip: ellipse.center } } else { none },
      link: if page.speeches[index].joined { link else Link { from: dot, to: dot } } else { none },
      evidence: Evidence { ellipse: [] },
    })
  }

  evidence.attach(page, edit balloons)
  balloons
}

// Gives a verdict on the faults of an excerpt. Any proof is checked against the whole page.
fn explain(page: Page, excerpt: Page, faults: [Fault]) -> List<Problem> {
  claim are_sound(page, result)

  var suspects = faults.flat_map(fault => fault.speeches()).sorted()
  suspects.dedup()
  var proved = List<Problem>()
  for refutation in refuter.refute(excerpt, suspects) {
    impossible = Impossible { balloons: ids(excerpt, refutation.named), proof: refutation.steps }
    if not impossible.holds_for(page) {
      panic("the refuter only writes steps that the check accepts")
    }

    proved.push(:impossible(impossible))
  }

  if not proved.is_empty() { return proved }
  [
    :gave_up(GaveUp {
      balloons: ids(excerpt, suspects),
      faults: faults.map(fault => fault.describe(excerpt)),
    }),
  ]
}

fn ids(page: Page, speeches: [Size]) -> List<Text> {
  speeches.map(index => page.speeches[index].id)
}
