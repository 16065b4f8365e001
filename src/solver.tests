import ./gaps
import ./geometry { Point }
import ./page { Style }
import ./scenes
import ./samples { joined, page_of, panel, print_style, rectangle, said, speech }

fn solved(page: Page) -> List<Balloon> {
  match solve(page) {
    :solved(layout) => layout.balloons
    :unsolved(unsolved) => panic("{unsolved.problems[0].describe()}")
  }
}

// From the middle of the base to the tip. The search aims for twice `tail_width`, which is 32.
fn tail_length(balloon: Balloon) -> F64 {
  Tail { base, tip } = balloon.tail else panic("this balloon has a tail")
  F64(base[0].x + base[1].x - 2 * tip.x).hypot(F64(base[0].y + base[1].y - 2 * tip.y)) / 2.0
}

fn blemishes_in(page: Page) -> List<blemishes.Blemish> { blemishes.find(page, solved(page)) }

// Placing balloons

test "a silent page has an empty layout" {
  expect solved(page_of([])) == []
  expect solved(page_of([panel(rectangle(0, 0, 9, 9), [])])) == []
}

test "a balloon finds the only place that it fits" {
  page = page_of([panel(rectangle(0, 0, 144, 74), [said("a", 1, (143, 73))])])
  expect solved(page)[0].ellipse.center == Point(72, 37)
}

test "the first speaker may stand on either side, in either reading direction" {
  (first, second) = each((100, 400), (400, 100))
  speeches = [said("a", 1, (first, 300)), said("b", 2, (second, 300))]
  faces = [rectangle(70, 250, 130, 320), rectangle(370, 250, 430, 320)]
  direction = each("left_to_right", "right_to_left")
  expect solved(page_of([panel(rectangle(0, 0, 500, 400), speeches)], faces, direction)).size == 2
}

test "a speaker on the outline of a face is in that face, though the panel crops it there" {
  page = page_of(
    [panel(rectangle(0, 0, 400, 400), [said("a", 1, (200, 400))])],
    [rectangle(150, 300, 250, 400)],
  )
  expect solve(page) is :solved(_)
}

// Short tails, and spacing

test "with room to spare, a balloon is above its speaker on a short tail" {
  reach = each(500, 1_000_000)
  page = page_of(
    [panel(rectangle(-reach, -reach, reach, reach), [said("a", 1, (0, 0))])],
    [rectangle(-30, -30, 30, 30)],
  )
  balloon = solved(page)[0]
  expect balloon.ellipse.center.y < 0
  expect balloon.tail is some(tail) and tail.tip.distance_squared(tail.base[0]) < 40 * 40
}

// People stand in a row, at x = 200, 450 and 700. `speakers` says who has each turn.
fn conversation(speakers: [Int], direction: Str) -> Page {
  speeches =
    List.filled_by(speakers.size, turn => said("s{turn}", turn, (200 + 250 * speakers[turn], 420)))
  faces = [200, 450, 700].map(x => rectangle(x - 35, 355, x + 35, 445))
  page_of([panel(rectangle(0, 0, 900, 600), speeches)], faces[..], direction)
}

test "every tail of a conversation is short, whoever speaks first" {
  speakers: List<Int> =
    each([0, 1], [2, 0], [0, 1, 2], [2, 1, 0], [0, 1, 0], [1, 1, 1], [0, 2, 0, 2])
  page = conversation(speakers, each("left_to_right", "right_to_left"))
  for balloon in solved(page) { expect 28.0 <= tail_length(balloon) <= 42.0 }
}

test "where a tail has to be long, it's no longer than in a layout that was made by hand" {
  // The panel is too narrow for a row, so the first tail has to pass the second balloon.
  speeches = [said("a", 1, (15, 585)), said("b", 2, (130, 585))]
  page = page_of([panel(rectangle(0, 0, 220, 600), speeches)])
  stacked = [(0, Point(80, 430)), (1, Point(140, 510))].map(
    ((index, center)) => scenes.Scene(page, page.speeches[index])
      .place(page, Sizes(page.style), center)
  )
  by_hand = with_evidence(page, stacked)
  expect verify.faults(page, by_hand) == []
  expect solved(page).sum(tail_length) <= by_hand.sum(tail_length)
}

test "with room to spare, the balloons of one speaker keep the style's spacing" {
  layout = solved(conversation([1, 1, 1, 1], "left_to_right"))
  for later, balloon in layout {
    for earlier in layout[..later] {
      expect gaps.between(:ellipse(earlier.ellipse), :ellipse(balloon.ellipse), 8.0).width >= 7.5
    }
  }
}

// Tight panels, and print tails

fn cramped(width: Int, height: Int) -> Page {
  speeches = [said("a", 1, (60, height - 40)), said("b", 2, (width - 60, height - 40))]
  faces = [60, width - 60].map(x => rectangle(x - 35, height - 110, x + 35, height - 20))
  page_of([panel(rectangle(0, 0, width, height), speeches)], faces[..])
}

test "a tail that may stop far short doesn't have to" {
  expect solve(cramped(300, 220)) is :solved(_)
  expect solve(Page { ..cramped(300, 220), style: Style { tail_gap: 100 } }) is :solved(_)
}

// Each of these sizes is a wish or an upper limit, so a layout that's valid stays valid as it
// grows.
test "no size in the style loses a layout by being generous" {
  set_time_limit(120s)
  page = each(cramped(300, 220), cramped(230, 270))
  size = each(100, 1_000, 1_000_000)
  style = each(
    Style { spacing: size },
    Style { tail_width: size },
    Style { tail_gap: size },
    Style { spacing: size, tail_width: size, tail_gap: size },
  )

  generous = Page { ..page, style }
  expect verify.faults(generous, solved(page)) == []
  expect solve(generous) is :solved(_)
}

fn squeezed_in_print() -> Page {
  speeches = [speech("a", 1, (368, 168), (300, 440))]
  faces = [rectangle(200, 320, 400, 480)]
  page_of([panel(rectangle(0, 0, 600, 500), speeches)], faces[..], style: print_style)
}

test "a print tail keeps its width if there's room for it close to the face" {
  expect solved(squeezed_in_print())[0].tail is some(Tail { base: [left, right], .. })
    and left.distance_squared(right) >= 60 * 60
}

test "where one print tail has to be narrowed, the panel's others aren't" {
  set_time_limit(120s)

  // The first speaker can only be reached down a slit between two faces.
  speeches = [said("a", 1, (150, 380)), said("b", 2, (800, 380))]
  faces = [rectangle(0, 140, 138, 400), rectangle(162, 140, 500, 400)]
  page = page_of([panel(rectangle(0, 0, 1000, 400), speeches)], faces[..], style: print_style)
  bases = solved(page).filter_map(balloon => balloon.tail?.base)
  expect bases[0][0].distance_squared(bases[0][1]) <= 16 * 16
  expect bases[1][0].distance_squared(bases[1][1]) >= 56 * 56
}

// Chains

// One speaker says it all in one chain, from the foot of a panel that's too narrow for a row.
fn column(count: Size, height: Int, direction: Str = "left_to_right") -> Page {
  speeches = List.filled_by(count, turn => {
    entry = speech("s{turn}", turn, (160, 48), (150, height - 60))
    if turn == 0 { entry } else { joined(entry) }
  })

  face = rectangle(110, height - 120, 190, height - 30)
  page_of([panel(rectangle(0, 0, 300, height), speeches)], [face], direction)
}

test "a chain fits where three tails don't, with short links and the tail on its nearest balloon" {
  layout = solved(column(3, 480, each("left_to_right", "right_to_left")))
  expect layout.map(balloon => balloon.tail is not none) == [false, false, true]
  expect 28.0 <= tail_length(layout[2]) <= 42.0
  for index in 1..3 {
    gap = gaps.between(:ellipse(layout[index - 1].ellipse), :ellipse(layout[index].ellipse), 8.0)
    expect gap.width >= 7.5
    expect layout[index].link is some(link) and link.from[0].distance_squared(link.to[0]) <= 14 * 14
  }
}

test "the first balloon has the tail if the speaker is above the chain" {
  speeches = [said("a", 1, (100, 20)), joined(said("b", 2, (100, 20)))]
  layout = solved(page_of([panel(rectangle(0, 0, 200, 400), speeches)]))
  expect 28.0 <= tail_length(layout[0]) <= 42.0
}

test "a chain is found with the narrowest links, the widest, and no spacing" {
  style = Style { tail_width: each(4, 1_000_000), spacing: 0 }
  expect solve(Page { ..column(3, 480), style }) is :solved(_)
}

// Panels that overlap, and insets

test "balloons of overlapping panels keep clear of each other" {
  border = rectangle(0, 0, 500, 400)
  page = page_of([
    panel(border, [said("a", 1, (250, 300))]),
    panel(rectangle(600, 0, 900, 400), [said("b", 2, (750, 300))]),
    panel(border, [said("c", 3, (250, 300))]),
  ])

  expect solved(page).map(balloon => balloon.id) == ["a", "b", "c"]
}

test "chains of overlapping panels keep clear of each other" {
  border = rectangle(0, 0, 500, 400)
  page = page_of([
    panel(border, [said("a", 1, (250, 300)), joined(said("b", 2, (250, 300)))]),
    panel(border, [said("c", 3, (250, 300)), joined(said("d", 4, (250, 300)))]),
  ])

  expect solved(page).map(balloon => balloon.link is not none) == [false, true, false, true]
}

test "an inset that sticks out of an empty host is solved" {
  speeches = [speech("a", 1, (120, 42), (840, 350)), speech("b", 2, (120, 42), (840, 350))]
  panels = [panel(rectangle(0, 0, 1000, 700), []), panel(rectangle(640, 100, 1040, 400), speeches)]
  expect solve(page_of(panels, [rectangle(800, 290, 880, 380)])) is :solved(_)
}

test "an inset that sticks out of its host, or lies across a gutter, has a short tail" {
  sticking_out = page_of(
    [
      panel(rectangle(0, 0, 1000, 700), []),
      panel(rectangle(500, 50, 1002, 450), [said("a", 1, (580, 400))]),
    ],
    [rectangle(540, 340, 620, 430)],
  )
  across = page_of(
    [
      panel(rectangle(0, 0, 690, 700), []),
      panel(rectangle(710, 0, 1000, 700), []),
      panel(rectangle(220, 150, 800, 500), [said("a", 1, (300, 420))]),
    ],
    [rectangle(260, 360, 340, 450)],
  )
  expect 28.0 <= tail_length(solved(each(sticking_out, across))[0]) <= 42.0
}

test "a host's balloon keeps its spacing from an inset, and off the inset's own balloon" {
  speeches: List<Text> = each([], [said("b", 2, (300, 300))])
  inset = panel(rectangle(each(220, 373), 150, 560, 292), speeches)
  page = page_of([panel(rectangle(0, 0, 600, 500), [said("a", 1, (300, 300))]), inset])
  ellipse = solved(page)[0].ellipse
  for edge in page.panels[1].outline.edges() {
    expect gaps.between(:ellipse(ellipse), edge, 8.0).width >= 7.5
  }

  expect page.panels[1].outline.side_of(ellipse.center) == :outside
}

// Blemishes

test "a balloon keeps off another speaker" {
  speeches = [said("a", 1, (300, 200)), said("b", 2, (300, 280))]
  expect blemishes_in(page_of([panel(rectangle(0, 0, 600, 400), speeches)])) == []
}

test "a tail in a tight print panel is long enough to see" {
  narrow = panel(rectangle(0, 0, 240, 400), [speech("a", 1, (100, 168), (412, 72))])
  expect blemishes_in(page_of([narrow], style: print_style)) == []
  expect blemishes_in(squeezed_in_print()) == []
}

test "a host's tail keeps off its inset" {
  host = panel(rectangle(0, 0, 600, 400), [said("a", 1, (700, 300))])
  expect blemishes_in(page_of([host, panel(rectangle(400, 150, 590, 390), [])])) == []
}

test "a tail stops as far short as it may, if its speaker is just under an inset" {
  host = panel(rectangle(0, 0, 600, 400), [said("a", 1, (410, 300))])
  expect blemishes_in(page_of([host, panel(rectangle(400, 150, 590, 390), [])])) == []
}

test "a blemish that can't be avoided doesn't bring others with it" {
  speeches = [said("a", 1, (300, 200)), said("b", 2, (300, 280))]
  page =
    page_of([panel(rectangle(0, 0, 600, 400), speeches), panel(rectangle(280, 260, 320, 300), [])])
  expect blemishes_in(page) == [:covers_inset(1, :tail, 1)]
}

// Pages with no layout

test "a speaker who's walled in makes the search give up, on that balloon alone" {
  ring = "[[200,200],[300,200],[300,300],[200,300],[200,200],[210,210],[210,290],[290,290],[290,210],[210,210]]"
  speeches = [said("a", 1, (500, 120)), said("b", 2, (250, 250))]
  report = solve(page_of([panel(rectangle(0, 0, 600, 400), speeches)], [ring]))
  expect report is :unsolved(Unsolved { problems: [:gave_up(GaveUp { balloons: ["b"], .. })] })
}

test "each panel that fails gets its own verdict, which leaves out the innocent" {
  page = page_of([
    panel(rectangle(0, 0, 400, 400), [
      said("a", 1, (200, 300)),
      speech("huge", 2, (400, 42), (200, 300)),
    ]),
    panel(rectangle(500, 0, 900, 400), [said("b", 3, (700, 300))]),
    panel(rectangle(0, 500, 200, 600), [said("c", 4, (1, 501)), said("d", 5, (199, 599))]),
  ])

  expect solve(page) is :unsolved(Unsolved {
    problems: [
      :impossible(Impossible { balloons: ["huge"], .. }),
      :impossible(Impossible { balloons: ["c", "d"], .. }),
    ],
  })
}

test "a balloon that spills over the next panel doesn't get that panel blamed" {
  page = page_of([
    panel(rectangle(0, 0, 200, 200), [speech("huge", 1, (900, 400), (100, 180))]),
    panel(rectangle(200, 0, 400, 200), [said("b", 2, (300, 180))]),
  ])

  expect solve(page)
    is :unsolved(Unsolved { problems: [:impossible(Impossible { balloons: ["huge"], .. })] })
}

test "a chain whose ellipses don't fit is proved impossible" {
  expect solve(column(2, 260))
    is :unsolved(Unsolved { problems: [:impossible(Impossible { balloons: ["s0", "s1"], .. })] })
}

test "a page that fails only by its link isn't called impossible" {
  // Each half of the panel holds one balloon, and a face runs right across between them.
  speeches = [said("a", 1, (5, 5)), joined(said("b", 2, (5, 5)))]
  page = page_of([panel(rectangle(0, 0, 160, 200), speeches)], [rectangle(0, 95, 160, 105)])
  expect solve(page) is :unsolved(Unsolved { problems: [:gave_up(_)] })
}
