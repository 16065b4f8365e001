import ./rules { Evidence, Tail }
import ./samples { page_of, panel, rectangle, speech }

fn sample() -> Speech {
  page_of([panel(rectangle(0, 0, 200, 300), [speech("a", 1, (92, 42), (100, 150))])]).speeches[0]
}

test "a speech's outline and words are all inside a clip of its checked shapes" {
  balloon = Balloon {
    id: "a",
    ellipse: sample().ellipse_at(Point(100, 60)),
    tail: Tail { base: [Point(92, 90), Point(108, 90)], tip: Point(100, 144) },
    evidence: Evidence { ellipse: [], tail: [] },
  }

  expect figure(7, [sample()], [balloon]).text().lines() == [
    "<clipPath id='balloon-7'><ellipse cx='100' cy='60' rx='71' ry='36'/>"
      + "<polygon points='92,90 100,144 108,90'/></clipPath>",
    "<g clip-path='url(#balloon-7)'><title>a</title><ellipse cx='100' cy='60' rx='71' ry='36'/>",
    "<polygon points='92,90 100,144 108,90 100,60' fill='white' stroke='black' stroke-width='2' "
      + "stroke-linejoin='round'/>",
    "<ellipse cx='100' cy='60' rx='70' ry='35' fill='white'/>",
    "<text x='100' y='72.5' font-size='35.7'>a</text></g>",
  ]
}

test "a line of wide letters is set small enough for its block" {
  (text, size) = each(("ABCDEFGH", "17.3"), ("あいうえおかきく", "8.6"))
  rows = lettering(Speech { ..sample(), text }, Point(100, 60))
  expect rows[0].text().contains("font-size='{size}'")
}

// The guides in the order that they're painted, each on a line of its own.
fn guides(page: Page) -> List<Text> {
  svg(page, []).text().lines().filter(line => line.starts_with("<polygon")).map(line => "{line}")
}

fn is_opaque(guide: Str) -> Bool { not guide.contains("fill-opacity='0.") }

test "an inset that's read first can be seen through the panel around it" {
  page = page_of([panel(rectangle(10, 10, 200, 200), []), panel(rectangle(0, 0, 600, 400), [])])
  expect not is_opaque(guides(page)[1])
}
