// Reads the JSON file that describes a page.
import json { Json }
import ./geometry { Length, Point }
import ./outline { Corners, Outline }
import ./page { Direction, Page, Panel, Speech, Style, radius_for }

type Id = Text where not it.is_blank(), "can't be blank"

data PageEntry {
  direction: Direction = :left_to_right,
  style: Style = Style {},
  panels: List<PanelEntry>,
  faces: List<FaceEntry>,
}

data PanelEntry { outline: Corners, speeches: List<SpeechEntry> = [] }
data FaceEntry { outline: Corners }

data SpeechEntry { id: Id, turn: Int, width: Length, height: Length, speaker: Point, text: Text? }

PageEntry is Json

pub data InvalidPage { reason: Text }

pub fn parse(source: [u8]) -> Page {
  entry = json.decode_strict<PageEntry>(source) catch e { fail InvalidPage { reason: "{e}" } }
  var panels = List<Panel>(), speeches = List<Speech>()
  for index, listed in entry.panels {
    panel = Panel { number: index + 1, outline: Outline { corners: listed.outline } }
    for speech in listed.speeches { speeches.push(fitted(speech, panel, entry.style)) }
    panels.push(panel)
  }

  speeches.sort_by(speech => speech.turn)
  check_ids(speeches)
  check_turns(speeches)
  faces = entry.faces.map(face => Outline { corners: face.outline })
  Page { direction: entry.direction, style: entry.style, panels, faces, speeches }
}

fn fitted(entry: SpeechEntry, panel: Panel, style: Style) -> Speech {
  Speech {
    id: entry.id,
    turn: entry.turn,
    panel,
    speaker: entry.speaker,
    text: entry.text else entry.id,
    width: entry.width,
    height: entry.height,
    padding: style.padding,
    rx: radius_for(entry.width, style.padding),
    ry: radius_for(entry.height, style.padding),
  }
}

fn check_ids(speeches: [Speech]) {
  var seen = Set<Text>()
  for speech in speeches {
    if seen.has(speech.id) {
      fail InvalidPage { reason: "two speeches have the id {speech.name()}" }
    }

    seen.add(speech.id)
  }
}

// A reader finishes one panel before starting the next, so the turns have to do the same.
fn check_turns(by_turn: [Speech]) {
  for index in 1..by_turn.size {
    earlier = by_turn[index - 1]
    later = by_turn[index]
    if earlier.turn == later.turn {
      fail InvalidPage { reason: "{earlier.name()} and {later.name()} both have turn {later.turn}" }
    }

    if earlier.panel.number > later.panel.number {
      fail InvalidPage {
        reason: "{earlier.name()} is spoken before {later.name()}, but is in a later panel",
      }
    }
  }
}
