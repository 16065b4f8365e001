// Looks for a layout by simulated annealing. Balloons may break rules on the way, at a price that
// rises as the search cools. Seeds and budgets are fixed, so a page always gets the same answer.
import random { Rng }
import ./gaps
import ./geometry { Bounds, Point }
import ./page { Page, Style }
import ./scoring { Placement, Scene, Score, score_pair }

const attempts_per_round = 16

// How many times an attempt moves each balloon. A round only runs if those before it all failed.
const moves_by_round = [1_500, 3_000, 6_000, 12_000]

// The price of a unit of a fault's depth, in units of tail length.
const first_price = 2.0
const last_price = 300.0

pub data Attempt { placements: List<Placement> = [], score: Score = Score {} }

// Returns the best layout that it finds, or else the attempt that came closest.
pub fn search(page: Page) -> Attempt {
  require not page.speeches.is_empty()

  attempt = search_in_style(page)
  style = modest(page.style)
  if attempt.score.faults == 0 or style == page.style { return attempt }
  search_in_style(Page { ..page, style })
}

// The search takes all the room that a style offers, which a tight panel may not have. These sizes
// are only wishes and upper limits, so a layout with smaller ones still keeps the page's rules.
fn modest(style: Style) -> Style {
  usual = Style {}
  Style {
    ..style,
    spacing: min(style.spacing, usual.spacing),
    tail_width: min(style.tail_width, usual.tail_width),
    tail_gap: min(style.tail_gap, usual.tail_gap),
  }
}

fn search_in_style(page: Page) -> Attempt {
  scenes = page.speeches.map(speech => Scene(page, speech))
  var attempts = List<Attempt>()
  for round, moves in moves_by_round {
    var batch = List.filled(attempts_per_round, Attempt {})
    batch.parallel_each(
      (index, edit attempt) => attempt =
        anneal(page, scenes, moves, round * attempts_per_round + index)
    )
    attempts.append(batch)
    if attempts.any(attempt => attempt.score.faults == 0) { break }
  }

  attempts.min_by(attempt => rank(attempt.score)) else panic("there's at least one round")
}

// Lower is better. Any layout beats any near miss.
fn rank(score: Score) -> (Bool, F64) {
  if score.faults == 0 { (false, score.cost) } else { (true, score.depth) }
}

fn energy(score: Score, price: F64) -> F64 {
  score.cost + price * (score.depth + 4.0 * F64(score.faults))
}

fn anneal(page: Page, scenes: [Scene], moves: Int, seed: Int) -> Attempt {
  var rng = random.new(seed)
  var current = scenes.map(scene => scene.place(page, anywhere(scene, edit rng)))
  var total = score_all(page, current)
  var best = Attempt { placements: current, score: total }
  for move in 0..moves {
    progress = F64(move) / F64(moves)
    price = first_price * (last_price / first_price).pow(progress)
    for index, scene in scenes {
      moved = scene.place(page, propose(scene, current[index].ellipse.center, edit rng))
      before = score_one(page, current, index, current[index])
      after = score_one(page, current, index, moved)

      // It cools from about the balloon's size to a fraction of a unit.
      temperature = 0.25 * F64(8 * (scene.speech.rx + scene.speech.ry)).pow(1.0 - progress)
      rise = energy(after, price) - energy(before, price)
      if rise > 0.0 and rng.float() >= (-rise / temperature).exp() { continue }

      current[index] = moved
      total.add(after)
      total.add(Score { cost: -before.cost, faults: -before.faults, depth: -before.depth })
      if rank(total) < rank(best.score) { best = Attempt { placements: current, score: total } }
    }
  }

  best
}

fn score_all(page: Page, placements: [Placement]) -> Score {
  var score = Score {}
  for index, placement in placements {
    score.add(score_one(page, placements[..=index], index, placement))
  }

  score
}

// The part of the whole score that depends on the balloon at `index`, if it's given `placement`.
fn score_one(page: Page, placements: [Placement], index: Size, placement: Placement) -> Score {
  var score = placement.score
  for earlier in placements[..index] { score.add(score_pair(page, earlier, placement)) }
  for later in placements[index + 1..] { score.add(score_pair(page, placement, later)) }
  score
}

fn anywhere(scene: Scene, edit rng: Rng) -> Point {
  bounds = scene.panel_bounds()
  Point(rng.between(bounds.left, bounds.right), rng.between(bounds.top, bounds.bottom))
}

// A step of any size from one unit to the whole panel, with each order of magnitude equally likely.
fn propose(scene: Scene, center: Point, edit rng: Rng) -> Point {
  if rng.chance(0.1) { return anywhere(scene, edit rng) }
  Bounds { left, top, right, bottom } = scene.panel_bounds()
  stride = (1.0 + F64(max(right - left, bottom - top)) / 2.0).pow(rng.float())
  x = center.x + gaps.rounded(stride * (2.0 * rng.float() - 1.0))
  y = center.y + gaps.rounded(stride * (2.0 * rng.float() - 1.0))
  Point(x.clamp(left, right), y.clamp(top, bottom))
}
