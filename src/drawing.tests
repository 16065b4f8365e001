import ./rules { Evidence }
import ./samples { joined, page_of, panel, rectangle, said, style_of }

fn sample() -> Speech {
  page_of([panel(rectangle(0, 0, 200, 300), [said("a", 1, (100, 150))])]).speeches[0]
}

test "a speech's outline and words are all inside a clip of its checked shapes" {
  balloon = Balloon {
    id: "a",
    ellipse: sample().ellipse_at(Point(100, 60)),
    tail: Tail { base: [Point(92, 90), Point(108, 90)], tip: Point(100, 144) },
    evidence: Evidence { ellipse: [], tail: [] },
  }

  expect figure(7, [sample()], [balloon], 1).text().lines() == [
    "<clipPath id='balloon-7'><ellipse cx='100' cy='60' rx='71' ry='36'/>"
      + "<polygon points='92,90 100,144 108,90'/></clipPath>",
    "<g clip-path='url(#balloon-7)'><title>a</title><ellipse cx='100' cy='60' rx='71' ry='36'/>",
    "<polygon points='92,90 100,144 108,90 100,60' fill='white' stroke='black' stroke-width='2' "
      + "stroke-linejoin='round'/>",
    "<ellipse cx='100' cy='60' rx='70' ry='35' fill='white'/>",
    "<text x='100' y='72.5' font-size='35.7'>a</text></g>",
  ]
}

test "a line of wide letters is set small enough for its block" {
  (text, size) = each(("ABCDEFGH", "17.3"), ("あいうえおかきく", "8.6"))
  rows = lettering(Speech { ..sample(), text }, Point(100, 60))
  expect rows[0].text().contains("font-size='{size}'")
}

// The guides in the order that they're painted, each on a line of its own.
fn guides(page: Page) -> List<Text> {
  svg(page, []).text().lines().filter(line => line.starts_with("<polygon")).map(line => "{line}")
}

fn is_opaque(guide: Str) -> Bool { not guide.contains("fill-opacity='0.") }

test "an inset that's read first can be seen through the panel around it" {
  page = page_of([panel(rectangle(10, 10, 200, 200), []), panel(rectangle(0, 0, 600, 400), [])])
  expect not is_opaque(guides(page)[1])
}

// The lines of a chain's figure, with an outline_width of `line`.
fn chain_of_two(line: OutlineWidth) -> List<Text> {
  turns = [said("a", 1, (300, 200)), joined(said("b", 2, (300, 200)))]
  style = style_of("outline_width", "{line}")
  speeches = page_of([panel(rectangle(0, 0, 600, 400), turns)], style: style).speeches
  evidence = Evidence { ellipse: [] }
  chain = [
    Balloon { id: "a", ellipse: speeches[0].ellipse_at(Point(100, 60)), evidence },
    Balloon {
      id: "b",
      ellipse: speeches[1].ellipse_at(Point(300, 60)),
      tail: Tail { base: [Point(292, 90), Point(308, 90)], tip: Point(300, 144) },
      link: Link { from: [Point(166, 54), Point(166, 66)], to: [Point(234, 54), Point(234, 66)] },
      evidence,
    },
  ]

  figure(1, speeches, chain, line).text().lines().map(row => "{row}")
}

test "a chain with an outline_width of 1 is drawn as it was before there was such a style" {
  rims = "<ellipse cx='100' cy='60' rx='71' ry='36'/><ellipse cx='300' cy='60' rx='71' ry='36'/>"
  paint = "fill='white' stroke='black' stroke-width='2' stroke-linejoin='round'"
  expect chain_of_two(1)[..6] == [
    "<clipPath id='balloon-1'>{rims}<polygon points='292,90 300,144 308,90'/>"
      + "<polygon points='166,54 166,66 234,66 234,54'/></clipPath>",
    "<g clip-path='url(#balloon-1)'><title>a, b</title>{rims}",
    "<polygon points='292,90 300,144 308,90 300,60' {paint}/>",
    "<polygon points='132,60 166,54 234,54 268,60 268,60 234,66 166,66 132,60' {paint}/>",
    "<ellipse cx='100' cy='60' rx='70' ry='35' fill='white'/>",
    "<ellipse cx='300' cy='60' rx='70' ry='35' fill='white'/>",
  ]
}

test "a link of 12 units gets the whole line, so long as a third of it stays white" {
  (line, top, bottom) = each((2, 56, 64), (3, 57, 63), (4, 58, 62), (5, 58, 62), (20, 58, 62))
  link = chain_of_two(line).last_where(row => row.starts_with("<polygon")) else panic("no link")
  heights = link.split(' ').filter_map(word => word.cut(',').1)
  expect heights[1..3].all(y => y == "{top}.00") and heights[5..7].all(y => y == "{bottom}.00")
}

test "a tail that's too narrow for two lines has no white" {
  (line, whites) = each((7, 2), (8, 1))
  expect chain_of_two(line).count(row => row.starts_with("<polygon")) == whites
}
