// Looks for a layout by simulated annealing. Balloons may break rules on the way, at a price that
// rises as the search cools. Seeds and budgets are fixed, so a page always gets the same answer.
import random { Rng }
import ./gaps
import ./geometry { Bounds, Ellipse, Point }
import ./page { Page, Run, Style, min_detail }
import ./scoring { Placement, Scene, Score, score_pair }
import ./sizes { Sizes }

const attempts_per_round = 16

// How many times an attempt moves each balloon. A round only runs if those before it all failed.
const moves_by_round = [1_500, 3_000, 6_000, 12_000]

// The price of a unit of a fault's depth, in units of tail length.
const first_price = 2.0
const last_price = 300.0

// `sizes` are those that it was made to, and scored by.
pub data Attempt { placements: List<Placement> = [], score: Score = Score {}, sizes: Sizes }

// Returns the best layout that it finds, or else the attempt that came closest. It pays no heed to
// blemishes, or to other panels.
pub fn search(page: Page) -> Attempt {
  require not page.speeches.is_empty()

  var attempt = search_with(page, Sizes(page.style))
  for smaller in fallbacks(Sizes(page.style)) {
    if attempt.score.faults == 0 { break }
    attempt = search_with(page, smaller)
  }

  attempt
}

// The search takes all the room that its sizes offer, which a tight panel may not have.
fn fallbacks(full: Sizes) -> List<Sizes> {
  usual = Style {}
  modest = Sizes {
    spacing: min(full.spacing, usual.spacing),
    tail_width: min(full.tail_width, usual.tail_width),
    tail_gap: min(full.tail_gap, usual.tail_gap),
  }

  // A narrowed tail may be all outline, so everything else is given up first.
  var smaller = List<Sizes>()
  if modest.tail_width < full.tail_width {
    smaller.push(Sizes { ..full, spacing: 0, tail_gap: min_detail })
  }

  smaller.push(modest)
  smaller.filter(sizes => sizes != full)
}

// `neighbors` are balloons of other panels, which it has to go around.
pub fn search_with(page: Page, sizes: Sizes, neighbors: [Placement] = []) -> Attempt {
  scenes = page.speeches.map(speech => Scene(page, speech, neighbors))
  var attempts = List<Attempt>()
  for round, moves in moves_by_round {
    attempts.push(run_round(page, sizes, scenes, round, moves, []))
    if attempts.any(attempt => attempt.score.faults == 0) { break }
  }

  attempts.min_by(attempt => rank(attempt.score)) else panic("there's at least one round")
}

// Looks for a layout with fewer blemishes than the one that was found, and wins back what it can of
// the page's style. Returns none if there's nothing to gain.
pub fn polish(page: Page, found: Attempt, neighbors: [Placement]) -> Attempt? {
  scenes = page.speeches.map(speech => Scene.fussy(page, speech, neighbors))
  rounds = sizes_by_round(Sizes { ..found.sizes, spacing: page.style.spacing })
  var best = rescored(page, rounds[0], scenes, found.placements)

  // The cost changes if a balloon is close to an inset, or has a tail that's nearly too short.
  has_same_cost = (best.score.cost - found.score.cost).abs() < 0.01
  if found.sizes == Sizes(page.style) and best.score.blemishes == 0 and has_same_cost {
    return none
  }

  // A later round asks for less, so its costs don't compare, and it has to remove a blemish.
  for round, sizes in rounds {
    attempt = run_round(page, sizes, scenes, round, moves_by_round[round], best.placements)
    if round == 0 or rank(attempt.score).0 < rank(best.score).0 { best = attempt }
    if best.score.faults == 0 and best.score.blemishes == 0 { break }
  }

  widened(page, scenes, best)
}

// A search narrows all of its tails and links or none, so this restores each that has the room.
fn widened(page: Page, scenes: [Scene], take attempt: Attempt) -> Attempt {
  if attempt.sizes.tail_width == page.style.tail_width { return attempt }
  wide = Sizes { ..attempt.sizes, tail_width: page.style.tail_width }
  var placements = take attempt.placements
  for index, wider in rescored(page, wide, scenes, placements).placements {
    narrow = replace(edit placements[index], wider)
    score = score_run(page, wide, placements, Run { start: index, end: index + 1 })
    if score.faults > 0 or score.blemishes > narrow.score.blemishes { placements[index] = narrow }
  }

  Attempt { score: score_all(page, wide, placements), placements, sizes: wide }
}

// The second gives up some spacing. The third also stops each tail as far short as it may, which
// may keep it off an inset.
fn sizes_by_round(first: Sizes) -> [Sizes; 3] {
  closer = Sizes { ..first, spacing: min(first.spacing, Style {}.spacing) }
  [first, closer, Sizes { ..closer, stop: :furthest }]
}

fn rescored(page: Page, sizes: Sizes, scenes: [Scene], placements: [Placement]) -> Attempt {
  again = List.filled_by(placements.size, index => {
    Placement { ellipse, bears_tail, .. } = placements[index]
    place(page, sizes, scenes, placements, index, ellipse.center, bears_tail)
  })

  Attempt { placements: again, score: score_all(page, sizes, again), sizes }
}

// If there's a layout to start from, half of the attempts do, each of them cooler than the last.
fn run_round(
  page: Page,
  sizes: Sizes,
  scenes: [Scene],
  round: Int,
  moves: Int,
  start: [Placement],
) -> Attempt {
  var batch = List.filled(attempts_per_round, Attempt { sizes })
  batch.parallel_each((index, edit attempt) => {
    var rng = random.new(round * attempts_per_round + index)
    attempt = if start.is_empty() or index % 2 == 1 {
      anneal(page, sizes, scenes, scattered(page, sizes, scenes, edit rng), 0, moves, edit rng)
    } else {
      anneal(page, sizes, scenes, start, moves * index / attempts_per_round, moves, edit rng)
    }
  })

  batch.min_by(attempt => rank(attempt.score)) else panic("a round has attempts")
}

// Lower is better. Any layout beats any near miss, and then fewer blemishes beat any cost.
fn rank(score: Score) -> (Int, F64) {
  if score.faults == 0 { (score.blemishes, score.cost) } else { (Int.max_value(), score.depth) }
}

fn energy(score: Score, price: F64) -> F64 {
  score.cost + price * (score.depth + 4.0 * F64(score.faults) + 2.0 * F64(score.blemishes))
}

fn scattered(page: Page, sizes: Sizes, scenes: [Scene], edit rng: Rng) -> List<Placement> {
  var placements = List<Placement>()
  for index, scene in scenes {
    placements.push(
      place(
        page,
        sizes,
        scenes,
        placements,
        index,
        anywhere(scene, edit rng),
        not scene.speech.joined,
      )
    )
  }

  placements
}

// It skips the moves before `first`, which are the hottest.
fn anneal(
  page: Page,
  sizes: Sizes,
  scenes: [Scene],
  start: [Placement],
  first: Int,
  moves: Int,
  edit rng: Rng,
) -> Attempt {
  var best = rescored(page, sizes, scenes, start)
  var current = copy best.placements, total = best.score
  var trial = copy current  // Between moves, the two are the same.
  for move in first..moves {
    progress = F64(move) / F64(moves)
    price = first_price * (last_price / first_price).pow(progress)
    for index, scene in scenes {
      moved = make_move(page, sizes, scenes, edit trial, index, edit rng)
      before = score_run(page, sizes, current, moved)
      after = score_run(page, sizes, trial, moved)

      // It cools from about the balloon's size to a fraction of a unit.
      temperature = 0.25 * F64(8 * (scene.speech.rx + scene.speech.ry)).pow(1.0 - progress)
      rise = energy(after, price) - energy(before, price)
      if rise > 0.0 and rng.float() >= (-rise / temperature).exp() {
        for at in moved.start..moved.end { trial[at] = current[at] }
        continue
      }

      for at in moved.start..moved.end { current[at] = trial[at] }
      total.add(after)
      total.add(before.negated())
      if rank(total) < rank(best.score) {
        best = Attempt { placements: current, score: total, sizes }
      }
    }
  }

  best
}

// Moves the balloon at `index`, and returns the placements that changed.
fn make_move(
  page: Page,
  sizes: Sizes,
  scenes: [Scene],
  edit placements: [Placement],
  index: Size,
  edit rng: Rng,
) -> Run {
  from = placements[index].ellipse.center
  to = propose(scenes[index], from, edit rng)
  chain = page.chain_of(index)
  size = chain.end - chain.start
  if size == 1 or not rng.chance(1.0 / F64(size)) {
    placements[index] =
      place(page, sizes, scenes, placements, index, to, placements[index].bears_tail)
    if index + 1 == chain.end { return Run { start: index, end: index + 1 } }

    // The next balloon stays where it is, but its link has to follow.
    next = placements[index + 1]
    placements[index + 1] =
      place(page, sizes, scenes, placements, index + 1, next.ellipse.center, next.bears_tail)
    return Run { start: index, end: index + 2 }
  }

  // Links hold a balloon back. So now and then it brings along those before it in its chain, those
  // after it or both, and it may take over the tail.
  (brings_earlier, brings_later, takes_tail) = (rng.chance(0.5), rng.chance(0.5), rng.chance(0.5))
  for at in chain.start..chain.end {
    var center = placements[at].ellipse.center
    if (at >= index or brings_earlier) and (at <= index or brings_later) {
      center = shifted(scenes[at], center, to.x - from.x, to.y - from.y)
    }

    bears_tail = if takes_tail { at == index } else { placements[at].bears_tail }
    placements[at] = place(page, sizes, scenes, placements, at, center, bears_tail)
  }

  chain
}

fn place(
  page: Page,
  sizes: Sizes,
  scenes: [Scene],
  placements: [Placement],
  index: Size,
  center: Point,
  bears_tail: Bool,
) -> Placement {
  joined_to: Ellipse? = if page.speeches[index].joined {
    placements[index - 1].ellipse
  } else {
    none
  }

  scenes[index].place(page, sizes, center, bears_tail, joined_to)
}

fn score_all(page: Page, sizes: Sizes, placements: [Placement]) -> Score {
  var score = Score {}
  for index in 0..placements.size {
    score.add(score_run(page, sizes, placements[..=index], Run { start: index, end: index + 1 }))
  }

  score
}

// The part of the whole score that depends on the run's balloons.
fn score_run(page: Page, sizes: Sizes, placements: [Placement], run: Run) -> Score {
  var score = Score {}
  for index in run.start..run.end {
    placement = placements[index]
    score.add(placement.score)
    for earlier in 0..index {
      score.add(score_pair(page, sizes, placements[earlier], placement, earlier + 1 == index))
    }

    for later in run.end..placements.size {
      score.add(score_pair(page, sizes, placement, placements[later], index + 1 == later))
    }
  }

  score
}

fn anywhere(scene: Scene, edit rng: Rng) -> Point {
  bounds = scene.panel_bounds()
  Point(rng.between(bounds.left, bounds.right), rng.between(bounds.top, bounds.bottom))
}

// A step of any size from one unit to the whole panel, with each order of magnitude equally likely.
fn propose(scene: Scene, center: Point, edit rng: Rng) -> Point {
  if rng.chance(0.1) { return anywhere(scene, edit rng) }
  Bounds { left, top, right, bottom } = scene.panel_bounds()
  stride = (1.0 + F64(max(right - left, bottom - top)) / 2.0).pow(rng.float())
  dx = gaps.rounded(stride * (2.0 * rng.float() - 1.0))
  dy = gaps.rounded(stride * (2.0 * rng.float() - 1.0))
  shifted(scene, center, dx, dy)
}

// A step stops at the panel's bounds.
fn shifted(scene: Scene, center: Point, dx: Int, dy: Int) -> Point {
  Bounds { left, top, right, bottom } = scene.panel_bounds()
  Point((center.x + dx).clamp(left, right), (center.y + dy).clamp(top, bottom))
}
