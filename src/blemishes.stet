// What the rules allow, but a letterer would have to redo by hand. These tests are exact.
import ./geometry { Ellipse, Point, square }
import ./page { Page, Panel, Speech, Style }
import ./rules { Balloon, Part }

// Speeches and panels are given by their positions in the page's lists.
pub type Blemish =
  | covers_speaker(speech: Size, spoken: Size)
  | short_tail(speech: Size)
  | covers_inset(speech: Size, Part, panel: Size)

// Of two panels that overlap, this says whether the first is the inset.
pub fn is_smaller(panel: Panel, other: Panel) -> Bool {
  panel.outline.double_area() < other.outline.double_area()
}

// A tail has to end outside this to be seen.
pub fn halo(speech: Speech, center: Point, style: Style) -> Ellipse {
  Ellipse { center, rx: speech.rx + style.tail_width / 4, ry: speech.ry + style.tail_width / 4 }
}

// What each warning says of a layout.
pub spec fn Blemish.is_in(self, page: Page, layout: [Balloon]) -> Bool {
  speeches = page.speeches
  layout.size == speeches.size and match self {
    :covers_speaker(index, spoken) => index < layout.size
      and spoken < layout.size
      and speeches[spoken].panel.number == speeches[index].panel.number
      and layout[index].ellipse.covers(speeches[spoken].speaker.spot())
    :short_tail(index) => index < layout.size
      and layout[index].tail is some(tail)
      and is_within_grown(tail.tip, layout[index].ellipse, page.style.tail_width / 4)
    :covers_inset(index, part, at) => index < layout.size
      and at < page.panels.size
      and layout[index].shape(part) is some(shape)
      and page.panels[at].outline.double_area() < speeches[index].panel.outline.double_area()
      and not page.panels[at].outline.has_on_side(:outside, shape)
  }
}

spec fn is_within_grown(point: Point, ellipse: Ellipse, growth: Int) -> Bool {
  (rx, ry) = (ellipse.rx + growth, ellipse.ry + growth)
  square((point.x - ellipse.center.x) * ry) + square((point.y - ellipse.center.y) * rx)
    <= square(rx * ry)
}

// The blemishes of a valid layout, in speaking order.
pub fn find(page: Page, layout: [Balloon]) -> List<Blemish> {
  require layout.size == page.speeches.size
  claim if rules.is_valid(page, layout) {
    every blemish: Blemish { result.has(blemish) == blemish.is_in(page, layout) }
  }

  claim never panics

  var found = List<Blemish>()
  for index in 0..layout.size {
    invariant if rules.is_valid(page, layout) {
      every blemish: Blemish {
        found.has(blemish) == (blemish.speech() < index and blemish.is_in(page, layout))
      }
    }

    found.append(covered_speakers(page, layout, index))
    if has_short_tail(page, layout, index) { found.push(:short_tail(index)) }
    found.append(covered_insets(page, layout, index, :ellipse))
    found.append(covered_insets(page, layout, index, :tail))
    found.append(covered_insets(page, layout, index, :link))
  }

  found
}

spec fn Blemish.speech(self) -> Int {
  match self {
    :covers_speaker(index, _) | :short_tail(index) | :covers_inset(index, _, _) => index
  }
}

fn covered_speakers(page: Page, layout: [Balloon], index: Size) -> List<Blemish> {
  require index < layout.size, layout.size == page.speeches.size
  claim every blemish: Blemish {
    result.has(blemish)
      == (blemish is :covers_speaker(own, _) and own == index and blemish.is_in(page, layout))
  }

  var found = List<Blemish>()
  for spoken, speech in page.speeches {
    invariant every blemish: Blemish {
      found.has(blemish)
        == (blemish is :covers_speaker(own, other)
          and own == index
          and other < spoken
          and blemish.is_in(page, layout))
    }

    if speech.panel.number == page.speeches[index].panel.number
        and layout[index].ellipse.contains(speech.speaker) {
      found.push(:covers_speaker(index, spoken))
    }
  }

  found
}

fn has_short_tail(page: Page, layout: [Balloon], index: Size) -> Bool {
  require index < layout.size, layout.size == page.speeches.size
  claim if rules.is_valid(page, layout) { result == Blemish.short_tail(index).is_in(page, layout) }

  layout[index].tail is some(tail)
    and halo(page.speeches[index], layout[index].ellipse.center, page.style).contains(tail.tip)
}

// A shape is inside its own panel, so any panel that it touches overlaps that one.
fn covered_insets(page: Page, layout: [Balloon], index: Size, part: Part) -> List<Blemish> {
  require index < layout.size, layout.size == page.speeches.size
  claim if rules.is_valid(page, layout) {
    every blemish: Blemish {
      result.has(blemish)
        == (blemish is :covers_inset(own, its, _)
          and own == index
          and its == part
          and blemish.is_in(page, layout))
    }
  }

  shape = layout[index].shape(part) else return []
  var found = List<Blemish>()
  for at, panel in page.panels {
    invariant if shape.is_solid() {
      every blemish: Blemish {
        found.has(blemish)
          == (blemish is :covers_inset(own, its, other)
            and own == index
            and its == part
            and other < at
            and blemish.is_in(page, layout))
      }
    }

    if panel.outline.is_touched_by(shape) and is_smaller(panel, page.speeches[index].panel) {
      found.push(:covers_inset(index, part, at))
    }
  }

  found
}

pub fn Blemish.describe(self, page: Page) -> Text {
  speeches = page.speeches
  match self {
    :covers_speaker(index, spoken) =>
      "the balloon of {speeches[index].name()} covers the speaker of {speeches[spoken].name()}"
    :short_tail(index) => "the tail of {speeches[index].name()} is too short to see"
    :covers_inset(index, part, at) =>
      "the {part.noun} of {speeches[index].name()} covers panel {page.panels[at].number}"
  }
}
