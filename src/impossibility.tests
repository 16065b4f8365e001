import ./page { Direction }
import ./samples { page_of, panel, rectangle, said }

// Each ellipse measures 142 by 72.
fn two_in(width: Int, height: Int, faces: [Text] = []) -> Page {
  speeches = [said("a", 1, (1, 1)), said("b", 2, (width - 1, height - 1))]
  page_of([panel(rectangle(0, 0, width, height), speeches)], faces)
}

test "a balloon has no room only if its panel is no larger than it" {
  expect proves(two_in(142, 500), [0], [:no_room(0)])
  expect proves(two_in(500, 72), [1], [:no_room(0)])
  expect not proves(two_in(144, 74), [0], [:no_room(0)])
}

test "an overlap takes two balloons, and a point that neither can avoid" {
  step = Step.overlap(0, 1, Point(80, 45))
  expect proves(two_in(160, 90), [0, 1], [step])
  expect not proves(two_in(160, 90), [0, 0], [step])
  expect not proves(two_in(160, 200), [0, 1], [step])
}

test "both halves of a split have to be closed, and no step may be left over" {
  page = two_in(342, 76, [rectangle(115, 30, 125, 45), rectangle(215, 30, 225, 45)])
  steps: List<Step> = [
    :split(0, :x, 170),
    :trespass(0, Point(120, 38)),
    :trespass(0, Point(220, 38)),
  ]
  expect proves(page, [0], steps)
  expect not proves(page, [0], steps[..each(0..3)])
  expect not proves(page, [0], [steps[0], steps[1], steps[1]])
  expect not proves(page, [0], steps + steps)
  expect not proves(two_in(342, 76), [0], steps)
}

test "a proof can't swell its regions by naming a balloon over and over" {
  expect not proves(two_in(142, 500), List.filled(5_000, Size(0)), [:no_room(0)])
}

type Index = Int where 0 <= it <= 2

test "no steps prove a roomy page impossible" (named: List<Index>, steps: List<Step>) {
  expect not proves(two_in(600, 600), named.map(index => Size(index)), steps)
}

test "a row that's misread in one direction isn't in the other" {
  (direction, a_left, b_left, is_misread) = each(
    (Direction.left_to_right, 300, 100, true),
    (Direction.left_to_right, 100, 300, false),
    (Direction.right_to_left, 300, 100, false),
    (Direction.right_to_left, 100, 300, true),
  )

  row = [(0, a_left), (1, b_left)].map(((index, left)) => Range {
    speech: index,
    box: Bounds { left, top: 40, right: left + 50, bottom: 50 },
  })

  expect closes(Page { ..two_in(500, 90), direction }, row, :disorder(0, 1)) == is_misread
}
