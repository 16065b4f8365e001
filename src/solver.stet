// Solves a page. The search proposes a layout, and the exact check decides.
import ./evidence
import ./impossibility { is_impossible }
import ./page { Page }
import ./refuter
import ./report { GaveUp, Impossible, Layout, Problem, Report, Unsolved, are_sound }
import ./rules { Balloon, Evidence, Link, Tail }
import ./scoring { Placement, score_pair }
import ./search { search }
import ./verify { Fault }

pub fn solve(page: Page) -> Report {
  claim if result is :solved(layout) { rules.is_valid(page, layout.balloons) }
  claim if result is :unsolved(unsolved) and unsolved.says_impossible() { is_impossible(page) }
  claim if result is :unsolved(unsolved) { are_sound(page, unsolved.problems) }

  groups = arrange(page)
  var problems = List<Problem>()
  for group in groups {
    if not group.faults.is_empty() { problems.append(explain(page, group.excerpt, group.faults)) }
  }

  if not problems.is_empty() { return :unsolved(Unsolved { problems }) }

  placements = groups.flat_map(group => group.placements).sorted_by(placement => placement.panel)
  balloons = with_evidence(page, placements)
  faults = verify.faults(page, balloons)
  if faults.is_empty() { return :solved(Layout { balloons }) }
  :unsolved(Unsolved { problems: explain(page, page, faults) })
}

// Panels that were searched together. `excerpt` is the page with only their speeches.
type Group { panels: List<Size>, excerpt: Page, placements: List<Placement>, faults: List<Fault> }

fn Group.new(page: Page, take panels: List<Size>) -> Group {
  speeches = page.speeches.filter(speech => panels.has(speech.panel.number))
  excerpt = Page { ..page, speeches }
  placements = search(excerpt).placements
  faults = verify.faults(excerpt, with_evidence(excerpt, placements))
  Group { panels, excerpt, placements, faults }
}

// A failed attempt may spill out of its panel, and its neighbors aren't to blame for that.
fn Group.collides_with(self, other: Group, page: Page) -> Bool {
  @faults.is_empty()
    and other.faults.is_empty()
    and @placements.any(
      mine => other.placements.any(theirs => score_pair(page, mine, theirs).faults > 0)
    )
}

// Searches each panel alone, and then together with any that overlap it and got in its way.
fn arrange(page: Page) -> List<Group> {
  var groups = List<Group>()
  for speeches in page.speeches.chunks_by(speech => speech.panel.number) {
    var group = Group(page, [speeches[0].panel.number])
    while groups.find_where(other => other.collides_with(group, page)) is some(index) {
      group = Group(page, groups.remove(index).panels + group.panels)
    }

    groups.push(group)
  }

  groups
}

fn with_evidence(page: Page, placements: [Placement]) -> List<Balloon> {
  var balloons = List<Balloon>()
  for index, Placement { ellipse, bears_tail, tail, link, .. } in placements {
    // Where there was no room for a tail or a link, the check refuses a dot and so names the
    // balloon.
    dot = [ellipse.center; 2]
    balloons.push(Balloon {
      id: page.speeches[index].id,
      ellipse,
      tail: if bears_tail { tail else Tail { base: dot, tip: ellipse.center } } else { none },
      link: if page.speeches[index].joined { link else Link { from: dot, to: dot } } else { none },
      evidence: Evidence { ellipse: [] },
    })
  }

  evidence.attach(page, edit balloons)
  balloons
}

// Gives a verdict on the faults of an excerpt. Any proof is checked against the whole page.
fn explain(page: Page, excerpt: Page, faults: [Fault]) -> List<Problem> {
  claim are_sound(page, result)

  var suspects = faults.flat_map(fault => fault.speeches()).sorted()
  suspects.dedup()
  var proved = List<Problem>()
  for refutation in refuter.refute(excerpt, suspects) {
    impossible = Impossible { balloons: ids(excerpt, refutation.named), proof: refutation.steps }
    if not impossible.holds_for(page) {
      panic("the refuter only writes steps that the check accepts")
    }

    proved.push(:impossible(impossible))
  }

  if not proved.is_empty() { return proved }
  [
    :gave_up(GaveUp {
      balloons: ids(excerpt, suspects),
      faults: faults.map(fault => fault.describe(excerpt)),
    }),
  ]
}

fn ids(page: Page, speeches: [Size]) -> List<Text> {
  speeches.map(index => page.speeches[index].id)
}
