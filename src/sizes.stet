// The sizes that a search works to. A page's `style` is always the letterer's own, and these are
// never larger. Each is only a wish or an upper limit there, so a layout that's made to smaller
// ones still keeps the page's rules.
import ./geometry
import ./page { Detail, Margin, Style }

// Where in `tail_gap` a tail stops.
pub type Stop = halfway | furthest

pub data Sizes { spacing: Margin, tail_width: Detail, tail_gap: Detail, stop: Stop = :halfway }

// All that the style offers.
pub fn Sizes.new(style: Style) -> Sizes {
  Sizes { spacing: style.spacing, tail_width: style.tail_width, tail_gap: style.tail_gap }
}

// No tail stops further short than halfway in the largest `tail_gap`.
const max_stop_short = geometry.max_coordinate / 2

// How far a tip is from the speaker, or from the outline that keeps it from them. Halfway leaves
// room to round the tip either way, and the furthest leaves one unit for that.
pub fn Sizes.stop_short(self) -> F64 {
  match @stop {
    :halfway => F64(@tail_gap) / 2.0
    :furthest => F64(min(@tail_gap - 1, max_stop_short))
  }
}
