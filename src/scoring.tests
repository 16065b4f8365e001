import ./geometry { Coordinate }
import ./samples { page_of, panel, rectangle, speech }

fn duet() -> Page {
  speeches = [speech("a", 1, (92, 42), (100, 300)), speech("b", 2, (92, 42), (300, 300))]
  faces = [rectangle(70, 250, 130, 320), rectangle(270, 250, 330, 320)]
  page_of([panel(rectangle(0, 0, 400, 400), speeches)], faces)
}

fn placed(index: Size, x: Coordinate, y: Coordinate) -> Placement {
  Scene(duet(), duet().speeches[index]).place(duet(), Sizes(duet().style), Point(x, y))
}

test "a shorter tail costs less, until it's a stub" {
  expect placed(0, 100, 170).score.cost < placed(0, 100, 100).score.cost
  expect placed(0, 100, 170).score.cost < placed(0, 100, 200).score.cost
}

test "a fault is deeper the further that a balloon is out of its panel" {
  expect placed(0, 100, 37).score.faults == 0
  depths = [36, 10, -10, -200].map(y => placed(0, 100, y).score.depth)
  expect 0.0 < depths[0] < depths[1] < depths[2] < depths[3]
}

test "balloons that have swapped sides have crossed tails and the wrong order" {
  expect score_pair(duet(), Sizes(duet().style), placed(0, 100, 60), placed(1, 300, 60)).faults == 0
  expect score_pair(duet(), Sizes(duet().style), placed(0, 300, 60), placed(1, 100, 60)).faults == 2
}

test "disorder is positive just when the order is wrong" (
  direction: Direction,
  first: Ellipse,
  second: Ellipse,
) {
  expect (disorder(direction, first, second) <= 0) == rules.reads_before(direction, first, second)
}

test "a balloon that's centered on the border is at fault" {
  expect placed(1, 400, each(0..=400)).score.faults > 0
  expect placed(1, each(200, 300), 400).score.faults > 0
}

test "an inset repels the balloons around it, and not its own, even if it's flush with a corner" {
  host = panel(rectangle(0, 0, 900, 900), [speech("a", 1, (92, 42), (450, 700))])
  inset = panel(rectangle(500, 500, 900, 900), [speech("b", 2, (92, 42), (700, 800))])
  both = page_of([host, inset])
  expect cost_at(both, 0, Point(700, 700)) > cost_at(page_of([host]), 0, Point(700, 700))
  expect cost_at(both, 1, Point(700, 700)) == cost_at(page_of([inset]), 0, Point(700, 700))
}

fn cost_at(page: Page, index: Size, center: Point) -> F64 {
  Scene.fussy(page, page.speeches[index]).place(page, Sizes(page.style), center).score.cost
}
