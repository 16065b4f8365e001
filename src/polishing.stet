// Improves a layout that the search has found. It looks for one with fewer blemishes, and wins back
// what it can of the sizes that the search gave up.
import ./annealing { Annealer, Attempt }
import ./lookouts { Lookout }
import ./page { Page, Run, Style }
import ./scenes { Scene }
import ./scoring { Placement, Score }
import ./sizes { Sizes }

// An attempt's cost is a running total, so rounding alone can set two this far apart.
const cost_tolerance = 0.01

// `neighbors` are balloons of other panels. Returns none if there's nothing to gain.
pub fn polish(page: Page, found: Attempt, neighbors: [Placement]) -> Attempt? {
  scenes = page.speeches.map(speech => Scene(page, speech, neighbors))
  lookouts = page.speeches.map(speech => Lookout(page, speech))
  rounds = sizes_by_round(Sizes { ..found.sizes, spacing: page.style.spacing })
  annealer = Annealer { page, scenes, lookouts, sizes: rounds[0] }
  var best = annealer.rescored(found.placements)
  if is_already_polished(page, found, best.score) { return none }

  // A later round asks for less, so its costs don't compare, and it has to remove a blemish.
  for round, sizes in rounds {
    attempt = Annealer { ..annealer, sizes }.run_round(round, best.placements)
    if round == 0 or is_cleaner(attempt.score, best.score) { best = attempt }
    if best.score.faults == 0 and best.score.blemishes == 0 { break }
  }

  if best.sizes.tail_width == page.style.tail_width { return best }
  wide = Sizes { ..best.sizes, tail_width: page.style.tail_width }
  widened(Annealer { ..annealer, sizes: wide }, best.placements)
}

// The second gives up some spacing. The third also stops each tail as far short as it may, which
// may keep it off an inset.
fn sizes_by_round(first: Sizes) -> [Sizes; 3] {
  closer = Sizes { ..first, spacing: min(first.spacing, Style {}.spacing) }
  [first, closer, Sizes { ..closer, stop: :furthest }]
}

// `score` is the layout's score once blemishes count. Even with none, its cost changes if a balloon
// is close to an inset, or has a tail that's nearly too short.
fn is_already_polished(page: Page, found: Attempt, score: Score) -> Bool {
  found.sizes == Sizes(page.style)
    and score.blemishes == 0
    and (score.cost - found.score.cost).abs() < cost_tolerance
}

// It's a layout, and the other either isn't one or has more blemishes.
fn is_cleaner(score: Score, other: Score) -> Bool {
  score.faults == 0 and (other.faults > 0 or score.blemishes < other.blemishes)
}

// A search narrows all of its tails and links or none, so this restores each that has the room.
fn widened(wide: Annealer, take placements: List<Placement>) -> Attempt {
  for index, wider in wide.rescored(placements).placements {
    narrow = replace(edit placements[index], wider)
    score = wide.score_run(placements, Run { start: index, end: index + 1 })
    if score.faults > 0 or score.blemishes > narrow.score.blemishes { placements[index] = narrow }
  }

  Attempt { score: wide.score_all(placements), placements, sizes: wide.sizes }
}
