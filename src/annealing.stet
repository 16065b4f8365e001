// Moves balloons about by simulated annealing. They may break rules on the way, at a price that
// rises as it cools. Seeds and budgets are fixed, so a page always gets the same answer.
import random { Rng }
import ./gaps
import ./geometry { Bounds, Ellipse, Point }
import ./lookouts { Lookout }
import ./page { Page, Run }
import ./scenes { Scene }
import ./scoring { Placement, Score, score_pair }
import ./sizes { Sizes }

const attempts_per_round = 16

// How many times an attempt moves each balloon.
pub const moves_by_round = [1_500, 3_000, 6_000, 12_000]

// The price of a unit of a fault's depth, in units of tail length.
const first_price = 2.0
const last_price = 300.0

// A graze has next to no depth, and would be nearly free. So each fault is priced as this much
// deeper than it is.
const fault_surcharge = 4.0

// A blemish can be a graze too. It gets less of a surcharge, since any fault is worse.
const blemish_surcharge = 2.0

// `sizes` are those that it was made to, and scored by.
pub data Attempt { placements: List<Placement> = [], score: Score = Score {}, sizes: Sizes }

// What stays the same while the balloons move. There's a scene for each of the page's speeches,
// and a lookout too if blemishes count.
pub data Annealer { page: read Page, scenes: [Scene], lookouts: [Lookout]? = none, sizes: Sizes }

// Lower is better. Any layout beats any near miss, and then fewer blemishes beat any cost.
pub fn rank(score: Score) -> (Int, F64) {
  if score.faults == 0 { (score.blemishes, score.cost) } else { (Int.max_value(), score.depth) }
}

fn energy(score: Score, price: F64) -> F64 {
  depth =
    score.depth + fault_surcharge * F64(score.faults) + blemish_surcharge * F64(score.blemishes)
  score.cost + price * depth
}

// Returns the best of a round's attempts. If there's a layout to start from, half of them do, each
// cooler than the last.
pub fn Annealer.run_round(self, round: Size, start: [Placement] = []) -> Attempt {
  moves = moves_by_round[round]
  var batch = List.filled(attempts_per_round, Attempt { sizes: @sizes })
  batch.parallel_each((index, edit attempt) => {
    var rng = random.new(round * attempts_per_round + index)
    attempt = if start.is_empty() or index % 2 == 1 {
      @anneal(@scattered(edit rng), 0, moves, edit rng)
    } else {
      @anneal(start, moves * index / attempts_per_round, moves, edit rng)
    }
  })

  batch.min_by(attempt => rank(attempt.score)) else panic("a round has attempts")
}

// The balloons stay where they are, and their tails and links are made again.
pub fn Annealer.rescored(self, placements: [Placement]) -> Attempt {
  again = List.filled_by(placements.size, index => {
    Placement { ellipse, bears_tail, .. } = placements[index]
    @place(placements, index, ellipse.center, bears_tail)
  })

  Attempt { placements: again, score: @score_all(again), sizes: @sizes }
}

fn Annealer.scattered(self, edit rng: Rng) -> List<Placement> {
  var placements = List<Placement>()
  for index, scene in @scenes {
    placements.push(@place(placements, index, anywhere(scene, edit rng), not scene.speech.joined))
  }

  placements
}

// It skips the moves before `first`, which are the hottest.
fn Annealer.anneal(self, start: [Placement], first: Int, moves: Int, edit rng: Rng) -> Attempt {
  var best = @rescored(start)
  var current = copy best.placements, total = best.score
  var trial = copy current  // Between moves, the two are the same.
  for move in first..moves {
    progress = F64(move) / F64(moves)
    price = first_price * (last_price / first_price).pow(progress)
    for index, scene in @scenes {
      moved = @make_move(edit trial, index, edit rng)
      before = @score_run(current, moved)
      after = @score_run(trial, moved)

      // It cools from about the balloon's size to a fraction of a unit.
      temperature = 0.25 * F64(8 * (scene.speech.rx + scene.speech.ry)).pow(1.0 - progress)
      rise = energy(after, price) - energy(before, price)
      if rise > 0.0 and rng.float() >= (-rise / temperature).exp() {
        for at in moved.start..moved.end { trial[at] = current[at] }
        continue
      }

      for at in moved.start..moved.end { current[at] = trial[at] }
      total.add(after)
      total.add(before.negated())
      if rank(total) < rank(best.score) {
        best = Attempt { placements: current, score: total, sizes: @sizes }
      }
    }
  }

  best
}

// Moves the balloon at `index`, and returns the placements that changed.
fn Annealer.make_move(self, edit placements: [Placement], index: Size, edit rng: Rng) -> Run {
  from = placements[index].ellipse.center
  to = propose(@scenes[index], from, edit rng)
  chain = @page.chain_of(index)
  size = chain.end - chain.start
  if size == 1 or not rng.chance(1.0 / F64(size)) {
    placements[index] = @place(placements, index, to, placements[index].bears_tail)
    if index + 1 == chain.end { return Run { start: index, end: index + 1 } }

    // The next balloon stays where it is, but its link has to follow.
    next = placements[index + 1]
    placements[index + 1] = @place(placements, index + 1, next.ellipse.center, next.bears_tail)
    return Run { start: index, end: index + 2 }
  }

  // Links hold a balloon back. So now and then it brings along those before it in its chain, those
  // after it or both, and it may take over the tail.
  (brings_earlier, brings_later, takes_tail) = (rng.chance(0.5), rng.chance(0.5), rng.chance(0.5))
  for at in chain.start..chain.end {
    var center = placements[at].ellipse.center
    if (at >= index or brings_earlier) and (at <= index or brings_later) {
      center = shifted(@scenes[at], center, to.x - from.x, to.y - from.y)
    }

    bears_tail = if takes_tail { at == index } else { placements[at].bears_tail }
    placements[at] = @place(placements, at, center, bears_tail)
  }

  chain
}

fn Annealer.place(
  self,
  placements: [Placement],
  index: Size,
  center: Point,
  bears_tail: Bool,
) -> Placement {
  joined_to: Ellipse? = if @page.speeches[index].joined {
    placements[index - 1].ellipse
  } else {
    none
  }

  lookout: read Lookout? = if @lookouts is some(lookouts) { lookouts[index] } else { none }
  @scenes[index].place(@page, @sizes, center, bears_tail, joined_to, lookout)
}

pub fn Annealer.score_all(self, placements: [Placement]) -> Score {
  var score = Score {}
  for index in 0..placements.size {
    score.add(@score_run(placements[..=index], Run { start: index, end: index + 1 }))
  }

  score
}

// The part of the whole score that depends on the run's balloons.
pub fn Annealer.score_run(self, placements: [Placement], run: Run) -> Score {
  var score = Score {}
  for index in run.start..run.end {
    placement = placements[index]
    score.add(placement.score)
    for earlier in 0..index {
      score.add(score_pair(@page, @sizes, placements[earlier], placement, earlier + 1 == index))
    }

    for later in run.end..placements.size {
      score.add(score_pair(@page, @sizes, placement, placements[later], index + 1 == later))
    }
  }

  score
}

fn anywhere(scene: Scene, edit rng: Rng) -> Point {
  bounds = scene.panel_bounds()
  Point(rng.between(bounds.left, bounds.right), rng.between(bounds.top, bounds.bottom))
}

// A step of any size from one unit to the whole panel, with each order of magnitude equally likely.
fn propose(scene: Scene, center: Point, edit rng: Rng) -> Point {
  if rng.chance(0.1) { return anywhere(scene, edit rng) }
  Bounds { left, top, right, bottom } = scene.panel_bounds()
  stride = (1.0 + F64(max(right - left, bottom - top)) / 2.0).pow(rng.float())
  dx = gaps.rounded(stride * (2.0 * rng.float() - 1.0))
  dy = gaps.rounded(stride * (2.0 * rng.float() - 1.0))
  shifted(scene, center, dx, dy)
}

// A step stops at the panel's bounds.
fn shifted(scene: Scene, center: Point, dx: Int, dy: Int) -> Point {
  Bounds { left, top, right, bottom } = scene.panel_bounds()
  Point((center.x + dx).clamp(left, right), (center.y + dy).clamp(top, bottom))
}
