// Looks for proofs that a page has no layout. The module impossibility judges each step.
import vectors { vec2 }
import ./gaps { Vector, nearest_point, vector }
import ./geometry { Bounds, Point }
import ./impossibility { Axis, Range, Step, closes, halves, whole_region }
import ./outline { Outline }
import ./page { Page }

// A proof's size grows exponentially with its balloons. Budgets count the regions that are visited.
const max_named = 8
const budget_per_try = 300_000
const total_budget = 3_000_000

// `named` are positions in the page's list of speeches.
pub data Refutation { named: List<Size>, steps: List<Step> }

// Tries small sets of speeches first, so that a proof names few. The suspects are those that the
// search couldn't place, in order, and no two of the results share a speech.
pub fn refute(excerpt: Page, suspects: [Size]) -> List<Refutation> {
  page = Page { ..excerpt, faces: faces_in_reach(excerpt) }
  var found = List<Refutation>(), spent = 0
  for named in sets_to_try(page, suspects) {
    if spent >= total_budget { break }
    if found.any(known => known.named.any(speech => named.has(speech))) { continue }

    var draft = Draft {}
    if draft.refute(page, named) is some(refutation) { found.push(narrowed(page, refutation)) }
    spent += draft.visited
  }

  found
}

// Every step looks through the faces, and only those that meet a speech's panel can matter.
fn faces_in_reach(page: Page) -> List<Outline> {
  panels = page.speeches.map(speech => speech.panel.outline.bounds())
  page.faces.filter(face => panels.any(panel => panel.gap_to(face.bounds()) <= 0))
}

// A run of speeches may take in bystanders, so this drops each one that a proof can do without.
fn narrowed(page: Page, refutation: Refutation) -> Refutation {
  var best = refutation
  for speech in refutation.named {
    var draft = Draft {}
    others = best.named.filter(other => other != speech)
    if draft.refute(page, others) is some(smaller) { best = smaller }
  }

  best
}

// The search placed all the other speeches, so a set with no suspect in it can't be impossible.
fn sets_to_try(page: Page, suspects: [Size]) -> List<List<Size>> {
  var sets = Set<List<Size>>()
  for suspect in suspects {
    panel = page.speeches[suspect].panel.number
    neighbors = List
      .filled_by(page.speeches.size, index => Size(index))
      .filter(index => page.speeches[index].panel.number == panel or suspects.has(index))
    sets.add([suspect])
    for start, neighbor in neighbors {
      if neighbor != suspect { sets.add([min(neighbor, suspect), max(neighbor, suspect)]) }
      for end in start + 3..=min(start + max_named, neighbors.size) {
        if neighbors[start..end].has(suspect) { sets.add(neighbors[start..end]) }
      }
    }
  }

  sets.keys().sorted_by(named => named.size)
}

type Draft { steps: List<Step> = [], visited: Int = 0 }

fn Draft.refute(edit self, page: Page, named: [Size]) -> Refutation? {
  _ = try @close(page, whole_region(page, named), changed: none)
  Refutation { named, steps: @steps }
}

// Adds steps that close the region, and returns a bit for each balloon that they rely on.
// `changed` is the balloon whose box was just split, as only it can have a new reason.
fn Draft.close(edit self, page: Page, region: [Range], changed: Size?) -> u64? {
  @visited += 1
  if @visited > budget_per_try { return none }
  for balloon in 0..region.size {
    if changed is some(only) and only != balloon { continue }
    if find_reason(page, region, balloon) is some(step) {
      @steps.push(step)
      return relied_on(step)
    }
  }

  (balloon, axis, at) = try widest_side(region)
  (low, high) = halves(region, balloon, axis, at)
  start = @steps.size
  @steps.push(:split(balloon, axis, at))
  var used: u64 = 0
  for half in [low, high] {
    half_start = @steps.size
    used_by_half = try @close(page, half, balloon)

    // Steps that ignore the split balloon close the whole region, and the rest can go.
    if used_by_half & bit(balloon) == 0 {
      @steps.remove_range(start, half_start)
      return used_by_half
    }

    used |= used_by_half
  }

  used
}

fn bit(balloon: Size) -> u64 { u64(1) << balloon }

fn relied_on(step: Step) -> u64 {
  match step {
    :split(balloon, _, _) | :no_room(balloon) | :trespass(balloon, _) => bit(balloon)
    :overlap(earlier, later, _) | :disorder(earlier, later) => bit(earlier) | bit(later)
  }
}

// Where to split. Returns none if every box is down to one point.
fn widest_side(region: [Range]) -> (Size, Axis, Int)? {
  var widest = 0, choice: (Size, Axis, Int)? = none
  for balloon, Range { box, .. } in region {
    for (axis, low, high) in [(Axis.y, box.top, box.bottom), (Axis.x, box.left, box.right)] {
      if high - low > widest {
        widest = high - low
        choice = (balloon, axis, (low + high).floor_div(2))
      }
    }
  }

  choice
}

fn find_reason(page: Page, region: [Range], balloon: Size) -> Step? {
  if closes(page, region, :no_room(balloon)) { return :no_room(balloon) }
  for other in 0..region.size {
    if other == balloon { continue }
    (earlier, later) = (min(other, balloon), max(other, balloon))
    if closes(page, region, :disorder(earlier, later)) { return :disorder(earlier, later) }
    witness = Core(page, region[earlier]).meeting_point(Core(page, region[later])) else continue
    if closes(page, region, :overlap(earlier, later, witness)) {
      return :overlap(earlier, later, witness)
    }
  }

  witness = try find_trespass(page, region, balloon)
  :trespass(balloon, witness)
}

// What a balloon covers wherever its center is in a box. `slack` is half of the box's size.
type Core { middle: Vector, slack: Vector, radii: Vector }

fn Core.new(page: Page, range: Range) -> Core {
  Bounds { left, top, right, bottom } = range.box
  speech = page.speeches[range.speech]
  Core {
    middle: vec2(F64(left + right), F64(top + bottom)).scale(0.5),
    slack: vec2(F64(right - left), F64(bottom - top)).scale(0.5),
    radii: vec2(F64(speech.rx), F64(speech.ry)),
  }
}

// At most 1 for a position in the core.
fn Core.strain(self, position: Vector) -> F64 {
  ((position - @middle).abs() + @slack).over(@radii).length_squared()
}

// The point that's likeliest to be in both cores. It minimizes a weighted sum of the two strains,
// and adjusts the weight until they're equal.
fn Core.meeting_point(self, other: Core) -> Point? {
  toward = (other.middle - @middle).map(value => if value < 0.0 { -1.0 } else { 1.0 })
  my_corner = @middle - toward.times(@slack)
  other_corner = other.middle + toward.times(other.slack)
  var share = 0.5, adjustment = 0.25, position = @middle
  for _ in 0..12 {
    my_pull = other.radii.times(other.radii).scale(share)
    other_pull = @radii.times(@radii).scale(1.0 - share)
    balance = (my_corner.times(my_pull) + other_corner.times(other_pull)).over(my_pull + other_pull)
    position = balance.max(@middle.min(other.middle)).min(@middle.max(other.middle))
    (mine, theirs) = (@strain(position), other.strain(position))
    if share * mine + (1.0 - share) * theirs > 1.0 { return none }
    share += if mine > theirs { adjustment } else { -adjustment }
    adjustment /= 2.0
  }

  nearest_point(position)
}

fn find_trespass(page: Page, region: [Range], balloon: Size) -> Point? {
  core = Core(page, region[balloon])
  if core.strain(core.middle) > 1.0 { return none }
  if nearest_point(core.middle) is some(point) and closes(page, region, :trespass(balloon, point)) {
    return point
  }

  for face in page.faces {
    if witness_beside(face, page, region, balloon) is some(point) { return point }
  }

  witness_beside(page.speeches[region[balloon].speech].panel.outline, page, region, balloon)
}

// Tries the whole points around the place where each edge cuts deepest into the balloon's core.
fn witness_beside(outline: Outline, page: Page, region: [Range], balloon: Size) -> Point? {
  core = Core(page, region[balloon])
  for index, corner in outline.corners {
    edge = vector(outline.corner_after(index)) - vector(corner)
    scaled = edge.over(core.radii)
    if scaled.length_squared() == 0.0 { continue }
    along = (core.middle - vector(corner)).over(core.radii).dot(scaled) / scaled.length_squared()
    deepest = vector(corner) + edge.scale(along.clamp(0.0, 1.0))
    if core.strain(deepest) > 1.0 { continue }
    for dx in [0.0, -1.0, 1.0] {
      for dy in [0.0, -1.0, 1.0] {
        point = nearest_point(deepest + vec2(dx, dy)) else continue
        if closes(page, region, :trespass(balloon, point)) { return point }
      }
    }
  }

  none
}
