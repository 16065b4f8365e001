import ./samples { page_of, panel, rectangle, said }
import ./scenes { Scene }
import ./sizes { Sizes }

test "an inset repels the balloons around it, and not its own, even if it's flush with a corner" {
  host = panel(rectangle(0, 0, 900, 900), [said("a", 1, (450, 700))])
  inset = panel(rectangle(500, 500, 900, 900), [said("b", 2, (700, 800))])
  both = page_of([host, inset])
  expect cost_at(both, 0, Point(700, 700)) > cost_at(page_of([host]), 0, Point(700, 700))
  expect cost_at(both, 1, Point(700, 700)) == cost_at(page_of([inset]), 0, Point(700, 700))
}

fn cost_at(page: Page, index: Size, center: Point) -> F64 {
  spoken = page.speeches[index]
  lookout = Lookout(page, spoken)
  Scene(page, spoken).place(page, Sizes(page.style), center, lookout: lookout).score.cost
}
