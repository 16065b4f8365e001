// What the rules allow, but a letterer would have to redo by hand. These tests are exact.
import ./geometry { Ellipse }
import ./page { Page, Panel, Style }
import ./rules { Balloon, Part }

// Speeches and panels are given by their positions in the page's lists.
pub type Blemish =
  | covers_speaker(speech: Size, spoken: Size)
  | short_tail(speech: Size)
  | covers_inset(speech: Size, Part, panel: Size)

// Of two panels that overlap, this says whether the first is the inset.
pub fn is_smaller(panel: Panel, other: Panel) -> Bool {
  panel.outline.double_area() < other.outline.double_area()
}

// A tail has to end outside this to be seen.
pub fn halo(ellipse: Ellipse, style: Style) -> Ellipse {
  Ellipse {
    ..ellipse,
    rx: ellipse.rx + style.tail_width / 4,
    ry: ellipse.ry + style.tail_width / 4,
  }
}

// The blemishes of a valid layout, in speaking order.
pub fn find(page: Page, layout: [Balloon]) -> List<Blemish> {
  require layout.size == page.speeches.size

  var found = List<Blemish>()
  for index, balloon in layout {
    own = page.speeches[index].panel
    for spoken, speech in page.speeches {
      if speech.panel.number == own.number and balloon.ellipse.contains(speech.speaker) {
        found.push(:covers_speaker(index, spoken))
      }
    }

    if balloon.tail is some(tail) and halo(balloon.ellipse, page.style).contains(tail.tip) {
      found.push(:short_tail(index))
    }

    // The shapes are inside their own panel, so any panel that they touch overlaps it.
    for part in Part.all {
      shape = balloon.shape(part) else continue
      for at, panel in page.panels {
        if panel.outline.is_touched_by(shape) and is_smaller(panel, own) {
          found.push(:covers_inset(index, part, at))
        }
      }
    }
  }

  found
}

pub fn Blemish.describe(self, page: Page) -> Text {
  speeches = page.speeches
  match self {
    :covers_speaker(index, spoken) =>
      "the balloon of {speeches[index].name()} covers the speaker of {speeches[spoken].name()}"
    :short_tail(index) => "the tail of {speeches[index].name()} is too short to see"
    :covers_inset(index, part, at) =>
      "the {part.noun} of {speeches[index].name()} covers panel {page.panels[at].number}"
  }
}
