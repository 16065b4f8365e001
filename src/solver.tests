import ./geometry { Point }
import ./samples { page_of, panel, rectangle, speech }

fn solved(page: Page) -> List<Balloon> {
  match solve(page) {
    :solved(layout) => layout.balloons
    :unsolved(unsolved) => panic("{unsolved.problems[0].describe()}")
  }
}

fn said(id: Str, turn: Int, speaker: (Int, Int)) -> Text { speech(id, turn, (92, 42), speaker) }

test "a silent page has an empty layout" {
  expect solved(page_of([])) == []
  expect solved(page_of([panel(rectangle(0, 0, 9, 9), [])])) == []
}

test "with room to spare, a balloon is above its speaker on a short tail" {
  reach = each(500, 1_000_000)
  page = page_of(
    [panel(rectangle(-reach, -reach, reach, reach), [said("a", 1, (0, 0))])],
    [rectangle(-30, -30, 30, 30)],
  )
  balloon = solved(page)[0]
  expect balloon.ellipse.center.y < 0
  expect balloon.tail.tip.distance_squared(balloon.tail.base[0]) < 40 * 40
}

test "a balloon finds the only place that it fits" {
  page = page_of([panel(rectangle(0, 0, 144, 74), [said("a", 1, (143, 73))])])
  expect solved(page)[0].ellipse.center == Point(72, 37)
}

test "the first speaker may stand on either side, in either reading direction" {
  (first, second) = each((100, 400), (400, 100))
  speeches = [said("a", 1, (first, 300)), said("b", 2, (second, 300))]
  faces = [rectangle(70, 250, 130, 320), rectangle(370, 250, 430, 320)]
  direction = each("left_to_right", "right_to_left")
  expect solved(page_of([panel(rectangle(0, 0, 500, 400), speeches)], faces, direction)).size == 2
}

test "balloons of overlapping panels keep clear of each other" {
  border = rectangle(0, 0, 500, 400)
  page = page_of([
    panel(border, [said("a", 1, (250, 300))]),
    panel(rectangle(600, 0, 900, 400), [said("b", 2, (750, 300))]),
    panel(border, [said("c", 3, (250, 300))]),
  ])

  expect solved(page).map(balloon => balloon.id) == ["a", "b", "c"]
}

test "a speaker who's walled in makes the search give up, on that balloon alone" {
  ring = "[[200,200],[300,200],[300,300],[200,300],[200,200],[210,210],[210,290],[290,290],[290,210],[210,210]]"
  speeches = [said("a", 1, (500, 120)), said("b", 2, (250, 250))]
  report = solve(page_of([panel(rectangle(0, 0, 600, 400), speeches)], [ring]))
  expect report is :unsolved(Unsolved { problems: [:gave_up(GaveUp { balloons: ["b"], .. })] })
}

test "each panel that fails gets its own verdict, which leaves out the innocent" {
  page = page_of([
    panel(rectangle(0, 0, 400, 400), [
      said("a", 1, (200, 300)),
      speech("huge", 2, (400, 42), (200, 300)),
    ]),
    panel(rectangle(500, 0, 900, 400), [said("b", 3, (700, 300))]),
    panel(rectangle(0, 500, 200, 600), [said("c", 4, (1, 501)), said("d", 5, (199, 599))]),
  ])

  expect solve(page) is :unsolved(Unsolved {
    problems: [
      :impossible(Impossible { balloons: ["huge"], .. }),
      :impossible(Impossible { balloons: ["c", "d"], .. }),
    ],
  })
}

test "a balloon that spills over the next panel doesn't get that panel blamed" {
  page = page_of([
    panel(rectangle(0, 0, 200, 200), [speech("huge", 1, (900, 400), (100, 180))]),
    panel(rectangle(200, 0, 400, 200), [said("b", 2, (300, 180))]),
  ])

  expect solve(page)
    is :unsolved(Unsolved { problems: [:impossible(Impossible { balloons: ["huge"], .. })] })
}
