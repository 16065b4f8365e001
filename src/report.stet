// The JSON file that `solve` writes, and that the other commands read.
import json { Json }
import ./rules { Balloon }

pub type Report = solved(Layout) | unsolved(Unsolved)
pub data Layout { balloons: List<Balloon> }
pub data Unsolved { problems: List<Problem> } where not problems.is_empty(), "names no problem"

pub type Problem = | gave_up(GaveUp)

// `faults` says what was wrong with the closest attempt.
pub data GaveUp { balloons: List<Text>, faults: List<Text> }

Report is Json { tag = :member("status") }
Problem is Json { tag = :member("verdict") }

pub fn Report.parse(source: [u8]) -> Report { json.decode_strict<Report>(source) }

pub fn Report.text(self) -> Text {
  tested claim json.try_decode<Report>(result) == self

  json.encode(self)
}

pub fn Problem.describe(self) -> Text {
  match self {
    :gave_up(GaveUp { balloons, faults }) =>
      "the search gave up on {names(balloons)}, though a layout may exist. "
        + "In its closest attempt, {faults.join("; ")}"
  }
}

fn names(ids: [Text]) -> Text { ids.map(id => json.quote(id)).join(", ") }
