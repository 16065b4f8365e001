import ./evidence
import ./geometry { Coordinate, Line }
import ./rules { Evidence }
import ./samples { joined, page_of, panel, rectangle, said }

// Two speakers stand side by side, at x = 100 and x = 300.
fn duet(more_faces: [Text] = [], direction: Str = "left_to_right", top: Int = 0) -> Page {
  speeches = [said("a", 1, (100, 200)), said("b", 2, (300, 200))]
  var faces: List<Text> = [rectangle(70, 150, 130, 220), rectangle(270, 150, 330, 220)]
  faces.extend(more_faces)
  page_of([panel(rectangle(0, top, 400, 300), speeches)], faces, direction)
}

// A balloon straight above a speaker, with a box around it for evidence.
fn balloon_above(id: Str, x: Coordinate) -> Balloon {
  lines: List<Line> = [
    Line { a: 1, b: 0, c: x + 72 },
    Line { a: -1, b: 0, c: 72 - x },
    Line { a: 0, b: 1, c: 149 },
    Line { a: 0, b: 1, c: 299 },
    Line { a: 0, b: -1, c: -23 },
  ]

  Balloon {
    id,
    ellipse: Ellipse { center: Point(x, 60), rx: 71, ry: 36 },
    tail: Tail { base: [Point(x - 8, 90), Point(x + 8, 90)], tip: Point(x, 144) },
    evidence: Evidence { ellipse: lines, tail: lines },
  }
}

fn by_hand() -> List<Balloon> { [balloon_above("a", 100), balloon_above("b", 300)] }

fn faults_after(change: fn(edit Balloon)) -> List<Fault> {
  var layout = by_hand()
  change(edit layout[1])
  faults(duet(), layout)
}

fn Balloon.change_tail(edit self, change: fn(edit Tail)) {
  edit tail = @tail else panic("this balloon has a tail")
  change(edit tail)
}

fn faults_with_tail(change: fn(edit Tail)) -> List<Fault> {
  faults_after(balloon => balloon.change_tail(change))
}

test "a layout that was worked out by hand passes" { expect faults(duet(), by_hand()) == [] }

test "every speech needs its own balloon, at its full size" {
  expect faults(duet(), by_hand()[..1]) == [:wrong_count]
  expect faults_after(balloon => balloon.id = "a") == [:flawed(1, :missing)]
  expect faults_after(balloon => balloon.ellipse.rx = 70) == [:flawed(1, :wrong_size)]
}

test "a tail has to be narrow, attached, on target and long enough" {
  corner = each(Point(291, 90), Point(300, 97), Point(308, 90))
  expect faults_with_tail(tail => tail.base[0] = corner) == [:flawed(1, :tail_malformed)]
  tip = each(Point(302, 144), Point(300, 137))
  expect faults_with_tail(tail => tail.tip = tip) == [:flawed(1, :tail_misaimed)]
  expect faults_with_tail(tail => tail.tip = Point(301, 138)) == []
}

test "a tail whose tip is on target, but that points somewhere else, is misaimed" {
  x = each(235, 365)
  expect faults_with_tail(tail => tail.base = [Point(x, 54), Point(x, 66)])
    == [:flawed(1, :tail_misaimed)]
}

test "a graze of a face or a border is a fault, and so is a face that's wholly hidden" {
  expect faults_with_tail(tail => tail.tip = Point(300, 150))
    == [:flawed(1, :covers_face(:tail, 1))]
  face = each("[[171,60],[190,50],[190,70]]", "[[99,59],[101,59],[100,61]]")
  expect faults(duet([face]), by_hand()) == [:flawed(0, :covers_face(:ellipse, 2))]
  expect faults(duet(top: 24), by_hand()).has(:flawed(0, :leaves_panel(:ellipse)))
}

test "good geometry doesn't pass without evidence" {
  expect faults_after(balloon => balloon.evidence.tail = [])
    == [:flawed(1, :leaves_panel(:tail)), :flawed(1, :touches(:tail, 0, :ellipse))]
}

test "a lone balloon needs a tail, and evidence alone isn't one" {
  expect faults_after(balloon => {
    balloon.tail = none
    balloon.evidence.tail = none
  }) == [:flawed(1, :no_tail)]

  expect faults_after(balloon => balloon.tail = none)
    == [:flawed(1, :stray_evidence(:tail)), :flawed(1, :no_tail)]
}

test "crossed tails are a fault" {
  var layout = by_hand()
  layout[0].change_tail(tail => tail.tip = Point(260, 140))
  layout[1].change_tail(tail => tail.tip = Point(180, 140))
  layout[1].evidence.tail = layout[1].evidence.ellipse + [Line { a: -1, b: 0, c: -175 }]
  layout[1].evidence.ellipse.push(Line { a: -1, b: 1, c: -150 })
  expect faults(duet(), layout).has(:flawed(1, :touches(:tail, 0, :tail)))
}

test "a row is read in the page's direction" {
  expect faults(duet(direction: "right_to_left"), by_hand()) == [:flawed(1, :out_of_order(0))]
}

test "a later balloon starts no higher, and goes back only on a new row" {
  first = Ellipse { center: Point(0, 0), rx: 20, ry: 10 }
  (x, y, is_later) = each((50, 0, true), (50, -1, false), (-50, 19, false), (-50, 20, true))
  expect rules.reads_before(:left_to_right, first, Ellipse { ..first, center: Point(x, y) })
    == is_later
  expect rules.reads_before(:right_to_left, first, Ellipse { ..first, center: Point(-x, y) })
    == is_later
}

test "a tail that runs through the next balloon is a fault" {
  var layout = by_hand()
  layout[0].change_tail(tail => tail.tip = Point(300, 60))
  expect faults(duet(), layout).has(:flawed(1, :touches(:ellipse, 0, :tail)))
}

test "a fault's message names the balloons that are at fault" {
  (flaw, named, message): (Flaw, List<Size>, Str) = each(
    (:missing, [1], `balloon 2 should be that of "b"`),
    (:wrong_size, [1], `the ellipse of "b" isn't the one that fits its text`),
    (:tail_misaimed, [1], `the tail of "b" doesn't lead to its speaker`),
    (:no_tail, [1], `neither "b" nor any balloon that's joined to it has a tail`),
    (:second_tail(0), [0, 1], `"a" and "b" both have a tail, though they're in one chain`),
    (:stray_evidence(:tail), [1], `"b" has evidence for a tail, but no tail`),
    (:no_link, [1], `"b" is joined, but has no link`),
    (:stray_link, [1], `"b" has a link, but isn't joined`),
    (:link_malformed, [1], `the link of "b" isn't a narrow, convex band between its two balloons`),
    (:link_touches_own_tail, [1], `the link of "b" may touch the tail of "b"`),
    (:leaves_panel(:link), [1], `the link of "b" may leave its panel`),
    (:leaves_panel(:ellipse), [1], `the balloon of "b" may leave its panel`),
    (:covers_face(:tail, 1), [1], `the tail of "b" may cover face 2`),
    (:touches(:tail, 0, :ellipse), [0, 1], `the tail of "b" may touch the balloon of "a"`),
    (:out_of_order(0), [0, 1], `"b" isn't read after "a"`),
  )

  expect Fault.flawed(1, flaw).describe(duet()) == message
  expect Fault.flawed(1, flaw).speeches() == named
}

// One speaker has three turns in a chain.
fn soliloquy(faces: [Text] = [], border: Str = "[[0,0],[600,0],[600,300],[0,300]]") -> Page {
  speeches = [
    said("a", 1, (300, 150)),
    joined(said("b", 2, (300, 150))),
    joined(said("c", 3, (300, 150))),
  ]
  page_of([panel(border, speeches)], faces)
}

fn band(
  left: Coordinate,
  right: Coordinate,
  top: Coordinate = 54,
  bottom: Coordinate = 66,
) -> Link {
  Link {
    from: [Point(left, top), Point(left, bottom)],
    to: [Point(right, top), Point(right, bottom)],
  }
}

// The chain is a row, with its tail in the middle. After the change it gets the best evidence.
fn chain_faults(page: Page, change: fn(edit List<Balloon>)) -> List<Fault> {
  var row: List<Balloon> = [
    Balloon { ..balloon_above("a", 100), tail: none },
    Balloon { ..balloon_above("b", 300), link: band(166, 234) },
    Balloon { ..balloon_above("c", 500), tail: none, link: band(366, 434) },
  ]
  change(edit row)
  evidence.attach(page, edit row)
  faults(page, row)
}

test "a chain has exactly one tail, on any of its balloons" {
  (on_a, on_b, on_c, expected): (Bool, Bool, Bool, List<Fault>) = each(
    (true, false, false, []),
    (false, true, false, []),
    (false, false, true, []),
    (false, false, false, [:flawed(0, :no_tail)]),
    (true, true, false, [:flawed(1, :second_tail(0))]),
    (true, false, true, [:flawed(2, :second_tail(0))]),
  )

  found = chain_faults(soliloquy(), row => {
    if on_a {
      row[0].tail = Tail { base: [Point(144, 86), Point(150, 78)], tip: Point(296, 148) }
    }

    if not on_b { row[1].tail = none }
    if on_c {
      row[2].tail = Tail { base: [Point(456, 86), Point(450, 78)], tip: Point(304, 148) }
    }
  })

  expect found == expected
}

test "joined speeches have links, and no others do" {
  expect chain_faults(soliloquy(), row => row[2].link = none) == [:flawed(2, :no_link)]
  expect chain_faults(soliloquy(), row => row[0].link = band(90, 110)) == [:flawed(0, :stray_link)]
  expect faults_after(balloon => balloon.link = band(166, 234)).has(:flawed(1, :stray_link))
  expect faults_after(balloon => balloon.evidence.link = []) == [:flawed(1, :stray_evidence(:link))]
}

test "a link is narrow, ends in both ellipses, and is convex either way round" {
  for good in [band(366, 434, 52, 68), band(366, 434, 68, 52), band(300, 500)] {
    expect chain_faults(soliloquy(), row => row[2].link = good) == []
  }

  usual = band(366, 434)
  bad = each(
    Link { ..usual, from: [Point(366, 52), Point(366, 69)] },  // Too wide.
    Link { ..usual, to: [Point(434, 52), Point(434, 69)] },
    band(371, 434),  // Too short.
    band(366, 429),
    band(434, 366),                                          // Backward.
    Link { ..usual, to: [Point(434, 66), Point(434, 54)] },  // Twisted.
    Link { ..usual, to: [Point(434, 60), Point(434, 60)] },  // A triangle.
    Link { ..usual, to: [Point(434, 54), Point(444, 54)] },  // Three in line.
    Link { ..usual, to: [Point(434, 58), Point(444, 58)] },  // Dented.
  )
  expect chain_faults(soliloquy(), row => row[2].link = bad) == [:flawed(2, :link_malformed)]
}

test "a link may not graze or hide a face, or graze the border" {
  expect chain_faults(soliloquy(["[[200,67],[215,120],[185,120]]"]), _ => {}) == []
  face = each("[[200,66],[215,120],[185,120]]", "[[199,59],[201,59],[200,61]]")
  expect chain_faults(soliloquy([face]), _ => {}) == [:flawed(1, :covers_face(:link, 0))]
  notched = "[[0,0],[390,0],[400,54],[410,0],[600,0],[600,300],[0,300]]"
  expect chain_faults(soliloquy(border: notched), _ => {}) == [:flawed(2, :leaves_panel(:link))]
}

test "a link may not touch its chain's tail or other links, even inside a balloon" {
  root = [Point(300, 80), Point(300, 90)]
  expect chain_faults(soliloquy(), row => row[1].link = Link { ..band(166, 234), to: root })
    == [:flawed(1, :link_touches_own_tail)]
  expect chain_faults(soliloquy(), row => row[2].link = Link { ..band(366, 434), from: root })
    == [:flawed(2, :touches(:link, 1, :tail))]
  expect chain_faults(soliloquy(), row => row[2].link = band(234, 434))
    == [:flawed(2, :touches(:link, 1, :link))]
}

test "a link may not skip a turn, or touch a third ellipse of its chain" {
  expect chain_faults(soliloquy(), row => row[2].link = band(140, 460, 36, 46))
    == [:flawed(2, :link_malformed), :flawed(2, :touches(:link, 0, :ellipse))]
  expect chain_faults(soliloquy(), row => row[1].link = band(140, 460, 36, 46))
    == [:flawed(1, :link_malformed), :flawed(2, :touches(:ellipse, 1, :link))]
}
