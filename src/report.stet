// The JSON file that `solve` writes, and that the other commands read.
import json { Json }
import ./impossibility { Step }
import ./page { Page, can_join }
import ./rules { Balloon }

pub type Report = solved(Layout) | unsolved(Unsolved)
pub data Layout { balloons: List<Balloon> }
pub data Unsolved { problems: List<Problem> } where not problems.is_empty(), "names no problem"

pub type Problem = impossible(Impossible) | gave_up(GaveUp)
pub data Impossible { balloons: List<Text>, proof: List<Step> }

// `faults` says what was wrong with the closest attempt.
pub data GaveUp { balloons: List<Text>, faults: List<Text> }

Report is Json { tag = :member("status") }
Problem is Json { tag = :member("verdict") }

pub spec fn Report.is_meant_by(self, source: [u8]) -> Bool {
  json.means_strictly(json.unmarked(source), self)
}

pub fn Report.parse(source: [u8]) -> Report {
  claim if succeeds { result.is_meant_by(source) }

  json.decode_strict<Report>(source)
}

pub fn Report.text(self) -> Text {
  claim json.spells(result, self)
  claim json.try_decode<Report>(result) == self
  claim Report.parse(result) == self

  json.encode(self)
}

// Each name is that of a speech, and those speeches can't be placed even alone.
pub spec fn Impossible.is_true_of(self, page: Page) -> Bool {
  impossibility.is_impossible(page) and any named: List<Size> {
    @is_about(page, named) and impossibility.is_impossible_alone(page, named)
  }
}

pub spec fn Impossible.is_about(self, page: Page, named: [Size]) -> Bool {
  named.size == @balloons.size and every i, index in named {
    index < page.speeches.size and page.speeches[index].id == @balloons[i]
  }
}

pub spec fn are_sound(page: Page, problems: [Problem]) -> Bool {
  every problem in problems {
    if problem is :impossible(impossible) { impossible.is_true_of(page) }
  }
}

pub fn Impossible.holds_for(self, page: Page) -> Bool {
  claim if result { @is_true_of(page) }
  claim never panics

  var named = List<Size>()
  for id in @balloons {
    named.push(page.speeches.find_where(speech => speech.id == id) else return false)
  }

  prove @is_about(page, named)
  impossibility.proves(page, named, @proof)
}

pub fn Unsolved.says_impossible(self) -> Bool {
  @problems.any(problem => problem is :impossible(_))
}

// A line for each panel that the search gave up on, if it has speeches that could still be joined.
pub fn Unsolved.suggestions(self, page: Page) -> List<Text> {
  failed = page.speeches
    .filter(
      speech => @problems.any(
        problem => problem is :gave_up(gave_up) and gave_up.balloons.has(speech.id)
      )
    )
    .map(speech => speech.panel.number)
  var joins = Map<Size, List<Text>>()
  for index, speech in page.speeches {
    if failed.has(speech.panel.number) and not speech.joined and can_join(page.speeches, index) {
      joins.get_or_insert(speech.panel.number, [])
        .push("{speech.name()} to {page.speeches[index - 1].name()}")
    }
  }

  joins.map(
    (
      _,
      pairs,
    ) => "a speaker's turns in a row can share one tail. Try \"joined\": true, to join {pairs.join(", ")}"
  )
}

pub fn Problem.describe(self) -> Text {
  match self {
    :impossible(impossible) => "proved impossible: {impossible.describe()}"
    :gave_up(GaveUp { balloons, faults }) =>
      "the search gave up on {names(balloons)}, though a layout may exist. "
        + "In its closest attempt, {faults.join("; ")}"
  }
}

fn Impossible.describe(self) -> Text {
  var harms = List<Str>()
  if @proof.any(step => step is :trespass(_, _)) {
    harms.push("leaving the panel or covering a face")
  } else if @proof.any(step => step is :no_room(_)) {
    harms.push("leaving the panel")
  }

  if @proof.any(step => step is :overlap(_, _, _)) { harms.push("overlapping") }
  if @proof.any(step => step is :disorder(_, _)) { harms.push("breaking the reading order") }
  "{names(@balloons)} can't be placed without {harms.join(" or ")}"
}

fn names(ids: [Text]) -> Text { ids.map(id => json.quote(id)).join(", ") }
