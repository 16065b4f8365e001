import ./geometry { Coordinate, Point }
import ./samples { page_of, panel, rectangle, said }
import ./scenes { Scene }

fn duet() -> Page {
  speeches = [said("a", 1, (100, 300)), said("b", 2, (300, 300))]
  faces = [rectangle(70, 250, 130, 320), rectangle(270, 250, 330, 320)]
  page_of([panel(rectangle(0, 0, 400, 400), speeches)], faces)
}

fn placed(index: Size, x: Coordinate, y: Coordinate) -> Placement {
  Scene(duet(), duet().speeches[index]).place(duet(), Sizes(duet().style), Point(x, y))
}

test "a shorter tail costs less, until it's a stub" {
  expect placed(0, 100, 170).score.cost < placed(0, 100, 100).score.cost
  expect placed(0, 100, 170).score.cost < placed(0, 100, 200).score.cost
}

test "a fault is deeper the further that a balloon is out of its panel" {
  expect placed(0, 100, 37).score.faults == 0
  depths = [36, 10, -10, -200].map(y => placed(0, 100, y).score.depth)
  expect 0.0 < depths[0] < depths[1] < depths[2] < depths[3]
}

test "balloons that have swapped sides have crossed tails and the wrong order" {
  expect score_pair(duet(), Sizes(duet().style), placed(0, 100, 60), placed(1, 300, 60)).faults == 0
  expect score_pair(duet(), Sizes(duet().style), placed(0, 300, 60), placed(1, 100, 60)).faults == 2
}

test "each part of a balloon is at fault on each part of another, but a link on its own start" (
  earlier: Placement,
  later: Placement,
  are_adjacent: Bool,
) {
  var touches = 0
  for first in Part.all {
    for second in Part.all {
      if earlier.shape(first) is some(one) and later.shape(second) is some(other) {
        is_allowed = are_adjacent and (first, second) == (Part.ellipse, Part.link)
        if not is_allowed and gap(one, one.bounds(), other, min_gap) < min_gap { touches += 1 }
      }
    }
  }

  // Order only counts within a panel.
  (here, there) = (Placement { ..earlier, panel: 1 }, Placement { ..later, panel: 2 })
  expect score_pair(duet(), Sizes(duet().style), here, there, are_adjacent).faults == touches
}

test "disorder is positive just when the order is wrong" (
  direction: Direction,
  first: Ellipse,
  second: Ellipse,
) {
  expect (disorder(direction, first, second) <= 0) == rules.reads_before(direction, first, second)
}

test "a balloon that's centered on the border is at fault" {
  expect placed(1, 400, each(0..=400)).score.faults > 0
  expect placed(1, each(200, 300), 400).score.faults > 0
}
