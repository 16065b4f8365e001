// Checks a proof that some balloons can't be placed, and so that their page has no layout.
//
// A proof names some speeches, and starts from a region: for each of them, a box of all the centers
// that keep its ellipse within its panel's bounds. Each step takes the newest open region, and
// either splits it in two or gives a reason why no choice of centers in it can work.
import json { Json }
import ./geometry { Bounds, Coordinate, Ellipse, Point, Spot, square, squared }
import ./outline
import ./page { Page }
import ./rules { Balloon }

part proofs/impossibility

pub type Axis = x | y

// A balloon is given by its position among those that the proof names.
pub type Step =
  // Splits into centers up to `at`, which are dealt with first, and those past it.
  | split(balloon: Size, axis: Axis, at: Coordinate)
  // The balloon's box is empty.
  | no_room(balloon: Size)
  // It always covers this point, which is in a face or outside its panel.
  | trespass(balloon: Size, witness: Point)
  // Both always cover this point.
  | overlap(earlier: Size, later: Size, witness: Point)
  // They're never in reading order.
  | disorder(earlier: Size, later: Size)

Step is Json

pub spec fn is_impossible(page: Page) -> Bool {
  every layout: List<Balloon> { not rules.is_valid(page, layout) }
}

// The speeches at these positions have no room even if all the others are dropped, and the tails
// too.
pub spec fn is_impossible_alone(page: Page, named: [Size]) -> Bool {
  every layout: List<Balloon> { not places(page, named, layout) }
}

// The named speeches' ellipses keep the rules. The rest of the layout may be anything.
pub spec fn places(page: Page, named: [Size], layout: [Balloon]) -> Bool {
  (every index in named { fits(page, index, layout) }) and every earlier in named {
    every later in named {
      if earlier < later { fit_together(page, earlier, later, layout) }
    }
  }
}

pub spec fn fits(page: Page, index: Size, layout: [Balloon]) -> Bool {
  index < layout.size == page.speeches.size
    and layout[index].ellipse.rx == page.speeches[index].rx
    and layout[index].ellipse.ry == page.speeches[index].ry
    and rules.is_in_the_clear(page, page.speeches[index], :ellipse(layout[index].ellipse))
}

pub spec fn fit_together(page: Page, earlier: Size, later: Size, layout: [Balloon]) -> Bool {
  fits(page, earlier, layout)
    and fits(page, later, layout)
    and geometry.are_apart(:ellipse(layout[later].ellipse), :ellipse(layout[earlier].ellipse))
    and (page.speeches[earlier].panel.number != page.speeches[later].panel.number
      or rules.reads_before(page.direction, layout[earlier].ellipse, layout[later].ellipse))
}

// Where the center of one of the page's speeches may be. A region is a list of these.
pub data Range { speech: Size, box: Bounds }
  where is_side(box.left) and is_side(box.top) and is_side(box.right) and is_side(box.bottom)

// A box's side is at most a radius and one unit past a coordinate, so its tests can't overflow.
pub fn is_side(position: Int) -> Bool {
  -4 * geometry.max_coordinate - 1 <= position <= 4 * geometry.max_coordinate
}

// `named` are positions in the page's list of speeches.
pub fn proves(page: Page, named: [Size], steps: [Step]) -> Bool {
  claim if result { is_impossible_alone(page, named) and is_impossible(page) }

  if named.size > page.speeches.size { return false }
  if named.any(speech => speech >= page.speeches.size) { return false }
  var open: List<List<Range>> = [whole_region(page, named)]
  for done, step in steps {
    // Anyone may have written the steps, so each takes at most one box for each of the page's
    // speeches.
    invariant open.size <= done + 1
    invariant every each_region in open { each_region.size <= page.speeches.size }

    invariant holds_every_layout(page, named, open)
    invariant every each_region in open { is_about(each_region, named) }

    region = open.pop() else return false
    if step is :split(balloon, axis, at) {
      if balloon >= region.size { return false }
      (low, high) = halves(region, balloon, axis, at)
      open.push(high)
      open.push(low)
    } else {
      if not closes(page, region, step) { return false }
    }
  }

  proof layouts_place_any_speeches(page, named)
  open.is_empty()
}

pub fn whole_region(page: Page, named: [Size]) -> List<Range> {
  require every speech in named { speech < page.speeches.size }
  claim is_about(result, named)
  claim every layout: List<Balloon> {
    if places(page, named, layout) { is_in(result, layout) }
  }

  var region = List<Range>()
  for index in named {
    speech = page.speeches[index]
    panel = Bounds.around(speech.panel.outline.corners)
    box = Bounds {
      left: panel.left + speech.rx,
      top: panel.top + speech.ry,
      right: panel.right - speech.rx - 1,
      bottom: panel.bottom - speech.ry - 1,
    }

    proof center_is_bounded(page, index, panel, box)
    region.push(Range { speech: index, box })
  }

  region
}

pub fn halves(
  region: [Range],
  balloon: Size,
  axis: Axis,
  at: Coordinate,
) -> (List<Range>, List<Range>) {
  require balloon < region.size
  claim every named: List<Size> {
    if is_about(region, named) { is_about(result.0, named) and is_about(result.1, named) }
  }

  claim every layout: List<Balloon> {
    if is_in(region, layout) { is_in(result.0, layout) or is_in(result.1, layout) }
  }

  box = region[balloon].box
  var low = copy region, high = copy region
  match axis {
    :x => {
      low[balloon].box.right = min(box.right, at)
      high[balloon].box.left = max(box.left, at + 1)
    }
    :y => {
      low[balloon].box.bottom = min(box.bottom, at)
      high[balloon].box.top = max(box.top, at + 1)
    }
  }

  (low, high)
}

// Whether the step's reason rules out the whole region.
pub fn closes(page: Page, region: [Range], step: Step) -> Bool {
  claim if result { is_hopeless(page, region) }

  match step {
    :split(_, _, _) => false
    :no_room(balloon) => balloon < region.size and region[balloon].box.is_empty()
    :trespass(balloon, witness) =>
      balloon < region.size and must_trespass(page, region[balloon], witness)
    :overlap(earlier, later, witness) => max(earlier, later) < region.size
      and must_overlap(page, region[earlier], region[later], witness)
    :disorder(earlier, later) =>
      max(earlier, later) < region.size and must_be_misread(page, region[earlier], region[later])
  }
}

fn must_trespass(page: Page, range: Range, witness: Point) -> Bool {
  claim every layout: List<Balloon> {
    if result and range.has(layout) { not fits(page, range.speech, layout) }
  }

  always_covers(page, range, witness)
    and (page.speeches[range.speech].panel.outline.side_of(witness) == :outside
      or page.faces.any(face => face.side_of(witness) == :inside))
}

fn must_overlap(page: Page, earlier: Range, later: Range, witness: Point) -> Bool {
  claim every layout: List<Balloon> {
    if result and earlier.has(layout) and later.has(layout) {
      earlier.speech < later.speech and not fit_together(page, earlier.speech, later.speech, layout)
    }
  }

  earlier.speech < later.speech
    and always_covers(page, earlier, witness)
    and always_covers(page, later, witness)
}

// Tries the best case, with each balloon in the corner of its box that most favors the order.
fn must_be_misread(page: Page, earlier: Range, later: Range) -> Bool {
  claim every layout: List<Balloon> {
    if result and earlier.has(layout) and later.has(layout) {
      earlier.speech < later.speech and not fit_together(page, earlier.speech, later.speech, layout)
    }
  }

  first = page.speeches[earlier.speech]
  second = page.speeches[later.speech]
  drop = (later.box.bottom - second.ry) - (earlier.box.top - first.ry)
  can_be_further_along = match page.direction {
    :left_to_right => later.box.right > earlier.box.left
    :right_to_left => later.box.left < earlier.box.right
  }

  earlier.speech < later.speech
    and first.panel.number == second.panel.number
    and drop < if can_be_further_along { 0 } else { 2 * first.ry }
}

// Tries the worst case, with the center in the corner of its box that's furthest from the point.
fn always_covers(page: Page, range: Range, point: Point) -> Bool {
  claim every layout: List<Balloon> {
    if result and range.has(layout) and fits(page, range.speech, layout) {
      layout[range.speech].ellipse.covers(point.spot())
    }
  }

  speech = page.speeches[range.speech]
  dx = max(point.x - range.box.left, range.box.right - point.x)
  dy = max(point.y - range.box.top, range.box.bottom - point.y)
  if squared(dx * speech.ry) + squared(dy * speech.rx) > squared(speech.rx * speech.ry) {
    return false
  }

  prove every layout: List<Balloon> {
    if range.has(layout) and fits(page, range.speech, layout) {
      layout[range.speech].ellipse.covers(point.spot())
    }
  } by {
    covers_nearer(layout[range.speech].ellipse, point, dx, dy)
  }

  true
}
