// Looks for a layout by simulated annealing. Balloons may break rules on the way, at a price that
// rises as the search cools. Seeds and budgets are fixed, so a page always gets the same answer.
import random { Rng }
import ./gaps
import ./geometry { Bounds, Ellipse, Point }
import ./page { Page, Run, Style, min_detail }
import ./scoring { Placement, Scene, Score, score_pair }

const attempts_per_round = 16

// How many times an attempt moves each balloon. A round only runs if those before it all failed.
const moves_by_round = [1_500, 3_000, 6_000, 12_000]

// The price of a unit of a fault's depth, in units of tail length.
const first_price = 2.0
const last_price = 300.0

pub data Attempt { placements: List<Placement> = [], score: Score = Score {} }

// Returns the best layout that it finds, or else the attempt that came closest.
pub fn search(page: Page) -> Attempt {
  require not page.speeches.is_empty()

  var restyled = copy page, attempt = Attempt {}
  for style in styles_to_try(page.style) {
    restyled.style = style
    attempt = search_in_style(restyled)
    if attempt.score.faults == 0 { break }
  }

  attempt
}

// The search takes all the room that a style offers, which a tight panel may not have. These sizes
// are only wishes and upper limits, so a layout with smaller ones still keeps the page's rules.
fn styles_to_try(style: Style) -> List<Style> {
  usual = Style {}
  modest = Style {
    ..style,
    spacing: min(style.spacing, usual.spacing),
    tail_width: min(style.tail_width, usual.tail_width),
    tail_gap: min(style.tail_gap, usual.tail_gap),
  }

  // A narrowed tail may be all outline, so everything else is given up first.
  var styles: List<Style> = [style]
  if modest.tail_width < style.tail_width {
    styles.push_unique(Style { ..style, spacing: 0, tail_gap: min_detail })
  }

  styles.push_unique(modest)
  styles
}

fn search_in_style(page: Page) -> Attempt {
  scenes = page.speeches.map(speech => Scene(page, speech))
  var attempts = List<Attempt>()
  for round, moves in moves_by_round {
    var batch = List.filled(attempts_per_round, Attempt {})
    batch.parallel_each(
      (index, edit attempt) => attempt =
        anneal(page, scenes, moves, round * attempts_per_round + index)
    )
    attempts.append(batch)
    if attempts.any(attempt => attempt.score.faults == 0) { break }
  }

  attempts.min_by(attempt => rank(attempt.score)) else panic("there's at least one round")
}

// Lower is better. Any layout beats any near miss.
fn rank(score: Score) -> (Bool, F64) {
  if score.faults == 0 { (false, score.cost) } else { (true, score.depth) }
}

fn energy(score: Score, price: F64) -> F64 {
  score.cost + price * (score.depth + 4.0 * F64(score.faults))
}

fn anneal(page: Page, scenes: [Scene], moves: Int, seed: Int) -> Attempt {
  var rng = random.new(seed)
  var current = List<Placement>()
  for index, scene in scenes {
    current.push(
      place(page, scenes, current, index, anywhere(scene, edit rng), not scene.speech.joined)
    )
  }

  var total = score_all(page, current)
  var best = Attempt { placements: current, score: total }
  var trial = copy current  // Between moves, the two are the same.
  for move in 0..moves {
    progress = F64(move) / F64(moves)
    price = first_price * (last_price / first_price).pow(progress)
    for index, scene in scenes {
      moved = make_move(page, scenes, edit trial, index, edit rng)
      before = score_run(page, current, moved)
      after = score_run(page, trial, moved)

      // It cools from about the balloon's size to a fraction of a unit.
      temperature = 0.25 * F64(8 * (scene.speech.rx + scene.speech.ry)).pow(1.0 - progress)
      rise = energy(after, price) - energy(before, price)
      if rise > 0.0 and rng.float() >= (-rise / temperature).exp() {
        for at in moved.start..moved.end { trial[at] = current[at] }
        continue
      }

      for at in moved.start..moved.end { current[at] = trial[at] }
      total.add(after)
      total.add(Score { cost: -before.cost, faults: -before.faults, depth: -before.depth })
      if rank(total) < rank(best.score) { best = Attempt { placements: current, score: total } }
    }
  }

  best
}

// Moves the balloon at `index`, and returns the placements that changed.
fn make_move(
  page: Page,
  scenes: [Scene],
  edit placements: [Placement],
  index: Size,
  edit rng: Rng,
) -> Run {
  from = placements[index].ellipse.center
  to = propose(scenes[index], from, edit rng)
  chain = page.chain_of(index)
  size = chain.end - chain.start
  if size == 1 or not rng.chance(1.0 / F64(size)) {
    placements[index] = place(page, scenes, placements, index, to, placements[index].bears_tail)
    if index + 1 == chain.end { return Run { start: index, end: index + 1 } }

    // The next balloon stays where it is, but its link has to follow.
    next = placements[index + 1]
    placements[index + 1] =
      place(page, scenes, placements, index + 1, next.ellipse.center, next.bears_tail)
    return Run { start: index, end: index + 2 }
  }

  // Links hold a balloon back. So now and then it brings along those before it in its chain, those
  // after it or both, and it may take over the tail.
  (brings_earlier, brings_later, takes_tail) = (rng.chance(0.5), rng.chance(0.5), rng.chance(0.5))
  for at in chain.start..chain.end {
    var center = placements[at].ellipse.center
    if (at >= index or brings_earlier) and (at <= index or brings_later) {
      center = shifted(scenes[at], center, to.x - from.x, to.y - from.y)
    }

    bears_tail = if takes_tail { at == index } else { placements[at].bears_tail }
    placements[at] = place(page, scenes, placements, at, center, bears_tail)
  }

  chain
}

fn place(
  page: Page,
  scenes: [Scene],
  placements: [Placement],
  index: Size,
  center: Point,
  bears_tail: Bool,
) -> Placement {
  joined_to: Ellipse? = if page.speeches[index].joined {
    placements[index - 1].ellipse
  } else {
    none
  }

  scenes[index].place(page, center, bears_tail, joined_to)
}

fn score_all(page: Page, placements: [Placement]) -> Score {
  var score = Score {}
  for index in 0..placements.size {
    score.add(score_run(page, placements[..=index], Run { start: index, end: index + 1 }))
  }

  score
}

// The part of the whole score that depends on the run's balloons.
fn score_run(page: Page, placements: [Placement], run: Run) -> Score {
  var score = Score {}
  for index in run.start..run.end {
    placement = placements[index]
    score.add(placement.score)
    for earlier in 0..index {
      score.add(score_pair(page, placements[earlier], placement, earlier + 1 == index))
    }

    for later in run.end..placements.size {
      score.add(score_pair(page, placement, placements[later], index + 1 == later))
    }
  }

  score
}

fn anywhere(scene: Scene, edit rng: Rng) -> Point {
  bounds = scene.panel_bounds()
  Point(rng.between(bounds.left, bounds.right), rng.between(bounds.top, bounds.bottom))
}

// A step of any size from one unit to the whole panel, with each order of magnitude equally likely.
fn propose(scene: Scene, center: Point, edit rng: Rng) -> Point {
  if rng.chance(0.1) { return anywhere(scene, edit rng) }
  Bounds { left, top, right, bottom } = scene.panel_bounds()
  stride = (1.0 + F64(max(right - left, bottom - top)) / 2.0).pow(rng.float())
  dx = gaps.rounded(stride * (2.0 * rng.float() - 1.0))
  dy = gaps.rounded(stride * (2.0 * rng.float() - 1.0))
  shifted(scene, center, dx, dy)
}

// A step stops at the panel's bounds.
fn shifted(scene: Scene, center: Point, dx: Int, dy: Int) -> Point {
  Bounds { left, top, right, bottom } = scene.panel_bounds()
  Point((center.x + dx).clamp(left, right), (center.y + dy).clamp(top, bottom))
}
