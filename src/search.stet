// Looks for a layout that keeps the rules, and falls back on smaller sizes if it finds none. It
// pays no heed to blemishes, which are left to the module polishing.
import ./annealing { Annealer, Attempt, moves_by_round, rank }
import ./page { Page, Style, min_detail }
import ./scenes { Scene }
import ./scoring { Placement }
import ./sizes { Sizes }

// Returns the best layout that it finds, or else the closest attempt with the smallest sizes.
pub fn search(page: Page) -> Attempt {
  require not page.speeches.is_empty()

  var attempt = search_with(page, Sizes(page.style))
  for smaller in fallbacks(Sizes(page.style)) {
    if attempt.score.faults == 0 { break }
    attempt = search_with(page, smaller)
  }

  attempt
}

// The search takes all the room that its sizes offer, which a tight panel may not have.
fn fallbacks(full: Sizes) -> List<Sizes> {
  usual = Style {}
  modest = Sizes {
    spacing: min(full.spacing, usual.spacing),
    tail_width: min(full.tail_width, usual.tail_width),
    tail_gap: min(full.tail_gap, usual.tail_gap),
  }

  // A narrowed tail may be all outline, so everything else is given up first.
  var smaller = List<Sizes>()
  if modest.tail_width < full.tail_width {
    smaller.push(Sizes { ..full, spacing: 0, tail_gap: min_detail })
  }

  smaller.push(modest)
  smaller.filter(sizes => sizes != full)
}

// `neighbors` are balloons of other panels, which it has to go around. A round only runs if those
// before it all failed.
pub fn search_with(page: Page, sizes: Sizes, neighbors: [Placement] = []) -> Attempt {
  scenes = page.speeches.map(speech => Scene(page, speech, neighbors))
  annealer = Annealer { page, scenes, sizes }
  var attempts = List<Attempt>()
  for round in 0..moves_by_round.size {
    attempts.push(annealer.run_round(round))
    if attempts.any(attempt => attempt.score.faults == 0) { break }
  }

  attempts.min_by(attempt => rank(attempt.score)) else panic("there's at least one round")
}
