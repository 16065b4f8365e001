// Reads the JSON file that describes a page.
import json { Json }
import ./geometry { Length, Point }
import ./outline { Corners, Outline }
import ./page { Direction, Page, Panel, Speech, Style, can_join, radius_for }

type Id = Text where not it.is_blank(), "can't be blank"

data PageEntry {
  direction: Direction = :left_to_right,
  style: Style = Style {},
  panels: List<PanelEntry>,
  faces: List<FaceEntry>,
}

data PanelEntry { outline: Corners, speeches: List<SpeechEntry> = [] }
data FaceEntry { outline: Corners }

data SpeechEntry {
  id: Id,
  turn: Int,
  width: Length,
  height: Length,
  speaker: Point,
  joined: Bool = false,
  text: Text?,
}

PageEntry is Json

pub data InvalidPage { reason: Text }

pub fn parse(source: [u8]) -> Page {
  claim if succeeds {
    describes(source, result) and is_one_conversation(result.speeches)
  }

  entry = json.decode_strict<PageEntry>(source) catch e { fail InvalidPage { reason: "{e}" } }
  entry.page()
}

// The page is what the JSON in `source` says, with nothing lost, added or moved.
pub spec fn describes(source: [u8], page: Page) -> Bool {
  any entry: PageEntry { entry.is_meant_by(source) and entry.lists(page) }
}

spec fn PageEntry.is_meant_by(self, source: [u8]) -> Bool {
  json.means_strictly(json.unmarked(source), self)
}

spec fn PageEntry.lists(self, page: Page) -> Bool {
  page.direction == @direction
    and page.style == @style
    and page.faces.size == @faces.size
    and (every i, face in @faces { page.faces[i].corners == face.outline })
    and page.panels.size == @panels.size
    and (every i in 0..@panels.size { @has_panel(i, page.panels[i]) })
    and @has_speeches(@panels.size, page.speeches)
}

spec fn PageEntry.has_panel(self, index: Int, panel: Panel) -> Bool {
  0 <= index < @panels.size
    and panel.number == index + 1
    and panel.outline.corners == @panels[index].outline
}

// These are all the speeches of the first `count` panels, and no others.
spec fn PageEntry.has_speeches(self, count: Int, speeches: [Speech]) -> Bool {
  count <= @panels.size
    and (every i in 0..count {
      every listed in @panels[i].speeches {
        any speech in speeches { @has_speech(i, listed, speech) }
      }
    })
    and every speech in speeches {
      1 <= speech.panel.number <= count
        and any listed in @panels[speech.panel.number - 1].speeches {
          @has_speech(speech.panel.number - 1, listed, speech)
        }
    }
}

// `speech` is the one that's `listed` under the panel at `index`.
spec fn PageEntry.has_speech(self, index: Int, listed: SpeechEntry, speech: Speech) -> Bool {
  @has_panel(index, speech.panel)
    and speech.id == listed.id
    and speech.turn == listed.turn
    and speech.speaker == listed.speaker
    and speech.joined == listed.joined
    and speech.text == (listed.text else listed.id)
    and speech.width == listed.width
    and speech.height == listed.height
}

// A name means one speech, and a later speech is never in an earlier panel.
pub spec fn is_one_conversation(speeches: [Speech]) -> Bool {
  every j in 0..speeches.size {
    every i in 0..j {
      speeches[i].id != speeches[j].id
        and speeches[i].turn < speeches[j].turn
        and speeches[i].panel.number <= speeches[j].panel.number
    }
  }
}

fn PageEntry.page(self) -> Page {
  claim if succeeds { @lists(result) and is_one_conversation(result.speeches) }

  var panels = List<Panel>(), speeches = List<Speech>()
  for index, listed in @panels {
    invariant @has_speeches(index, speeches)
    invariant panels.size == index and every i in 0..index { @has_panel(i, panels[i]) }

    panel = Panel { number: index + 1, outline: Outline { corners: listed.outline } }
    said = listed.speeches.map(speech => fitted(speech, panel, @style))
    speeches.append(said)
    panels.push(panel)
  }

  speeches.sort_by(speech => speech.turn)
  check_ids(speeches)
  check_turns(speeches)
  check_joins(speeches)
  faces = @faces.map(face => Outline { corners: face.outline })
  Page { direction: @direction, style: @style, panels, faces, speeches }
}

fn fitted(entry: SpeechEntry, panel: Panel, style: Style) -> Speech {
  Speech {
    id: entry.id,
    turn: entry.turn,
    panel,
    speaker: entry.speaker,
    joined: entry.joined,
    text: entry.text else entry.id,
    width: entry.width,
    height: entry.height,
    rx: radius_for(entry.width, style.padding, style.outline_width),
    ry: radius_for(entry.height, style.padding, style.outline_width),
  }
}

fn check_ids(speeches: [Speech]) {
  claim succeeds == every j in 0..speeches.size {
    every i in 0..j { speeches[i].id != speeches[j].id }
  }

  var seen = Set<Text>()
  for at, speech in speeches {
    invariant every id: Text {
      seen.has(id) == any i in 0..at { speeches[i].id == id }
    }

    // The ids so far are all different.
    invariant every j in 0..at {
      every i in 0..j { speeches[i].id != speeches[j].id }
    }

    if seen.has(speech.id) {
      fail InvalidPage { reason: "two speeches have the id {speech.name()}" }
    }

    seen.add(speech.id)
  }
}

// A reader finishes one panel before starting the next, so the turns have to do the same.
fn check_turns(by_turn: [Speech]) {
  claim if succeeds {
    every j in 0..by_turn.size {
      every i in 0..j { by_turn[i].panel.number <= by_turn[j].panel.number }
    }
  }

  for index in 1..by_turn.size {
    earlier = by_turn[index - 1]
    later = by_turn[index]
    if earlier.turn == later.turn {
      fail InvalidPage { reason: "{earlier.name()} and {later.name()} both have turn {later.turn}" }
    }

    if earlier.panel.number > later.panel.number {
      fail InvalidPage {
        reason: "{earlier.name()} is spoken before {later.name()}, but is in a later panel",
      }
    }
  }
}

fn check_joins(by_turn: [Speech]) {
  claim succeeds == every i in 0..by_turn.size { not by_turn[i].joined or can_join(by_turn, i) }

  for index, speech in by_turn {
    if not speech.joined or can_join(by_turn, index) { continue }
    if index == 0 {
      fail InvalidPage { reason: "{speech.name()} is joined, but no speech comes before it" }
    }

    previous = by_turn[index - 1]
    difference = if previous.panel.number == speech.panel.number { "speaker" } else { "panel" }
    fail InvalidPage {
      reason: "{speech.name()} is joined to {previous.name()}, which has a different {difference}",
    }
  }
}
