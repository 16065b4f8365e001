// Solves a page. The search proposes a layout, and the exact check decides.
import ./evidence
import ./impossibility { is_impossible }
import ./page { Page }
import ./refuter
import ./report { GaveUp, Impossible, Layout, Problem, Report, Unsolved }
import ./rules { Balloon, Evidence, Tail }
import ./scoring { Placement, score_pair }
import ./search { search }
import ./verify { Fault }

pub fn solve(page: Page) -> Report {
  claim if result is :solved(layout) { rules.is_valid(page, layout.balloons) }
  claim if result is :unsolved(unsolved) and unsolved.says_impossible() { is_impossible(page) }

  balloons = with_evidence(page, arrange(page))
  faults = verify.faults(page, balloons)
  if faults.is_empty() { return :solved(Layout { balloons }) }
  :unsolved(Unsolved { problems: explain(page, faults) })
}

// Panels that are searched together.
type Group { panels: List<Size>, placements: List<Placement> }

fn Group.new(page: Page, take panels: List<Size>) -> Group {
  speeches = page.speeches.filter(speech => panels.has(speech.panel.number))
  Group { panels, placements: search(Page { ..page, speeches }).placements }
}

fn Group.collides_with(self, other: Group, page: Page) -> Bool {
  @placements.any(mine => other.placements.any(theirs => score_pair(page, mine, theirs).faults > 0))
}

// Searches each panel alone, and then together with any that overlap it and got in its way.
fn arrange(page: Page) -> List<Placement> {
  var groups = List<Group>()
  for speeches in page.speeches.chunks_by(speech => speech.panel.number) {
    var group = Group(page, [speeches[0].panel.number])
    while groups.find_where(other => other.collides_with(group, page)) is some(index) {
      group = Group(page, groups.remove(index).panels + group.panels)
    }

    groups.push(group)
  }

  groups.flat_map(group => group.placements).sorted_by(placement => placement.panel)
}

fn with_evidence(page: Page, placements: [Placement]) -> List<Balloon> {
  var balloons = List<Balloon>()
  for index, Placement { ellipse, tail, .. } in placements {
    // Where there was no room for a tail, the check refuses this one and so names the balloon.
    dot = Tail { base: [ellipse.center; 2], tip: ellipse.center }
    balloons.push(Balloon {
      id: page.speeches[index].id,
      ellipse,
      tail: tail else dot,
      evidence: Evidence { ellipse: [], tail: [] },
    })
  }

  evidence.attach(page, edit balloons)
  balloons
}

// Gives a verdict on each panel that has faults.
fn explain(page: Page, faults: [Fault]) -> List<Problem> {
  claim every problem in result {
    if problem is :impossible(_) { is_impossible(page) }
  }

  var problems = List<Problem>()
  for in_panel in faults.chunks_by(fault => panel_of(page, fault)) {
    problems.append(explain_panel(page, in_panel))
  }

  problems
}

fn panel_of(page: Page, fault: Fault) -> Size {
  :flawed(speech, _) = fault else panic("the search places every speech")
  page.speeches[speech].panel.number
}

fn explain_panel(page: Page, faults: [Fault]) -> List<Problem> {
  claim every problem in result {
    if problem is :impossible(_) { is_impossible(page) }
  }

  var suspects = faults.flat_map(fault => fault.speeches()).sorted()
  suspects.dedup()
  var proved = List<Problem>()
  for refutation in refuter.refute(page, suspects) {
    impossible = Impossible { balloons: ids(page, refutation.named), proof: refutation.steps }
    if not impossible.holds_for(page) {
      panic("the refuter only writes steps that the check accepts")
    }

    proved.push(:impossible(impossible))
  }

  if not proved.is_empty() { return proved }
  [
    :gave_up(GaveUp {
      balloons: ids(page, suspects),
      faults: faults.map(fault => fault.describe(page)),
    }),
  ]
}

fn ids(page: Page, speeches: [Size]) -> List<Text> {
  speeches.map(index => page.speeches[index].id)
}
