import ./samples { page_of, panel, rectangle, said, speech }

// Each ellipse measures 142 by 72.
fn crowd(count: Size, corners: Str, faces: [Text] = []) -> Page {
  page_of([panel(corners, List.filled_by(count, turn => said("s{turn}", turn, (1, 1))))], faces)
}

// The sets that are proved impossible when the last speech is the suspect.
fn named_in(page: Page) -> List<List<Size>> {
  found = refute(page, [page.speeches.size - 1])
  expect found.all(one => impossibility.proves(page, one.named, one.steps))
  found.map(one => one.named)
}

test "one balloon is too large for its panel, or for the space around a face" {
  expect named_in(crowd(1, rectangle(0, 0, 100, 900))) == [[0]]
  expect named_in(crowd(1, "[[0,0],[100,0],[900,800],[800,800]]")) == [[0]]
  expect named_in(crowd(1, rectangle(0, 0, 400, 300), [rectangle(90, 40, 310, 260)])) == [[0]]
}

test "a proof names no more balloons than it needs" {
  expect named_in(crowd(3, rectangle(0, 0, 220, 110))) == [[0, 2]]
  expect named_in(crowd(4, rectangle(0, 0, 180, 190))) == [[1, 2, 3]]
}

// This panel holds two large balloons and not three, and has corners to spare for tiny ones.
fn mixed_crowd(are_large: [Bool]) -> Page {
  speeches = List.filled_by(
    are_large.size,
    turn => speech("s{turn}", turn, if are_large[turn] { (92, 42) } else { (1, 1) }, (1, 1)),
  )
  page_of([panel(rectangle(0, 0, 180, 190), speeches)])
}

test "a proof leaves out the tiny balloons that speak between three large ones" {
  expect named_in(mixed_crowd([true, false, true, false, true])) == [[0, 2, 4]]
}

test "whenever the others speak, a proof names just the balloons that can't be placed together" {
  set_time_limit(120s)
  are_large = List.filled_by(5, _ => each(false, true))
  if are_large.count(is_large => is_large) != 3 { return }
  page = mixed_crowd(are_large)
  large = List.filled_by(5, turn => Size(turn)).filter(turn => are_large[turn])
  found = refute(page, large)
  expect found.map(one => one.named) == [large]
  expect impossibility.proves(page, large, found[0].steps)
}

test "two balloons fit, but not in reading order" {
  // The large balloon only fits the bottom of this flask, and then leaves the neck for the other.
  flask = "[[50,0],[110,0],[110,100],[155,100],[155,180],[5,180],[5,100],[50,100]]"
  (turn, named) = each((2, 1), (0, 0))
  speeches = [said("large", 1, (1, 1)), speech("small", turn, (25, 25), (1, 1))]
  expect named_in(page_of([panel(flask, speeches)])).size == named
}

test "nothing is proved where there's room" {
  expect named_in(crowd(3, rectangle(0, 0, 180, 230))) == []
}
