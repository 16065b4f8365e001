import ./evidence
import ./geometry { Coordinate, Point }
import ./rules { Evidence, Link, Tail }
import ./samples { joined, page_of, panel, print_style, rectangle, said, speech }
import ./verify

type Pair = (Coordinate, Coordinate)

// The center, the corners of the tail's base, and its tip.
type Sketch = (Pair, Pair, Pair, Pair)

fn point(pair: Pair) -> Point { Point(pair.0, pair.1) }

fn drawn(page: Page, sketches: [Sketch]) -> List<Balloon> {
  List.filled_by(sketches.size, index => {
    (center, left, right, tip) = sketches[index]
    Balloon {
      id: page.speeches[index].id,
      ellipse: page.speeches[index].ellipse_at(point(center)),
      tail: Tail { base: [point(left), point(right)], tip: point(tip) },
      evidence: Evidence { ellipse: [] },
    }
  })
}

fn warnings_of(page: Page, take layout: List<Balloon>) -> List<Text> {
  evidence.attach(page, edit layout)
  if not verify.faults(page, layout).is_empty() { panic("each layout here is valid") }
  find(page, layout).map(blemish => blemish.describe(page))
}

fn warnings(page: Page, sketches: [Sketch]) -> List<Text> {
  warnings_of(page, drawn(page, sketches))
}

fn host(speeches: [Text]) -> Text { panel(rectangle(0, 0, 600, 400), speeches) }

// A balloon that's 74 units above its speaker.
fn upright(x: Coordinate, y: Coordinate) -> Sketch {
  ((x, y), (x - 7, y + 35), (x + 7, y + 35), (x, y + 68))
}

test "a balloon covers a speaker who's in it or on its rim" {
  covered = `the balloon of "b" covers the speaker of "a"`
  expect warnings(page_of([host([said("a", 1, (300, 200)), said("b", 2, (300, 280))])]), [
    ((243, 140), (265, 174), (275, 164), (296, 196)),
    ((357, 220), (325, 244), (335, 254), (304, 276)),
  ]) == [covered]

  for x in [371, 372] {
    page = page_of([host([said("a", 1, (300, 200)), said("b", 2, (x, 280))])])
    second: Sketch = ((x, 200), (x - 7, 235), (x + 7, 235), (x, 274))
    expect warnings(page, [upright(300, 126), second]) == if x == 371 { [covered] } else { [] }
  }
}

test "a balloon may cover the speaker of another panel" {
  page = page_of([host([said("a", 1, (300, 200))]), host([said("b", 2, (371, 274))])])
  expect warnings(page, [upright(300, 126), upright(371, 200)]) == []
}

test "a tail is too short if it ends within a quarter of tail_width, rounded down" {
  short = `the tail of "a" is too short to see`
  narrow = panel(rectangle(0, 0, 240, 400), [speech("a", 1, (100, 168), (412, 72))])
  expect warnings(page_of([narrow], style: print_style), [
    ((118, 166), (218, 166), (200, 108), (217, 134)),
  ]) == [short]

  page = Page { ..page_of([host([said("a", 1, (300, 150))])]), style: Style { tail_width: 19 } }
  expect warnings(page, [((300, 100), (293, 135), (307, 135), (300, 140))]) == [short]
  expect warnings(page, [((300, 100), (293, 135), (307, 135), (300, 141))]) == []
}

test "a tail covers an inset that it crosses" {
  page = page_of([host([said("a", 1, (700, 300))]), panel(rectangle(400, 150, 590, 390), [])])
  expect warnings(page, [((521, 106), (543, 140), (553, 130), (596, 187))])
    == [`the tail of "a" covers panel 2`]
}

test "a balloon covers an inset that it grazes, even one that's listed first and sticks out" {
  for left in [400, 401] {
    page = page_of([panel(rectangle(left, 50, 640, 300), []), host([said("a", 1, (329, 200))])])
    expect warnings(page, [upright(329, 126)])
      == if left == 400 { [`the balloon of "a" covers panel 1`] } else { [] }
  }
}

test "a link covers an inset, and a chain's warnings come in speaking order" {
  chain = [said("a", 1, (200, 200)), joined(said("b", 2, (200, 200)))]
  for left in [280, 200] {
    page = page_of([host(chain), panel(rectangle(left, 20, 320, 380), [])])
    second = Balloon {
      id: "b",
      ellipse: page.speeches[1].ellipse_at(Point(400, 126)),
      link: Link {
        from: [Point(266, 120), Point(266, 132)],
        to: [Point(334, 120), Point(334, 132)],
      },
      evidence: Evidence { ellipse: [] },
    }

    found = warnings_of(page, drawn(page, [upright(200, 126)]) + [second])
    expect found.last() == `the link of "b" covers panel 2`
    expect found[..found.size - 1]
      == if left == 280 {
        []
      } else {
        [`the balloon of "a" covers panel 2`, `the tail of "a" covers panel 2`]
      }
  }
}

test "an inset's balloons may cover its host, or a panel of the same area" {
  speeches = [speech("a", 1, (120, 42), (840, 350)), speech("b", 2, (120, 42), (840, 350))]
  other = each(rectangle(0, 0, 1000, 700), rectangle(700, 0, 1000, 400))
  page = page_of(
    [panel(other, []), panel(rectangle(640, 100, 1040, 400), speeches)],
    [rectangle(800, 290, 880, 380)],
  )

  expect warnings(page, [
    ((740, 249), (767, 282), (777, 273), (796, 306)),
    ((940, 249), (903, 273), (913, 282), (884, 306)),
  ]) == []
}
