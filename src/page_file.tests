import ./samples { joined, page_of, page_text, panel, rectangle, said, speech, style_of }

fn square_panel(speeches: [Text]) -> Text { panel(rectangle(0, 0, 300, 300), speeches) }

fn refusal(source: Str) -> Text {
  _ = parse(source) catch e { return e.reason }
  "accepted"
}

test "speeches are sorted by turn, and get the least ellipse around their padded text" {
  speeches = page_of([square_panel([said("b", 7), said("a", -2)])]).speeches
  expect speeches.map(each_one => each_one.id) == ["a", "b"]
  expect (speeches[0].rx, speeches[0].ry) == (71, 36)
}

test "the page's own padding goes on both sides of the text" {
  (padding, radii) = each((0, (66, 30)), (20, (94, 58)))
  style = style_of("padding", "{padding}")
  fitted_speech = page_of([square_panel([said("a", 1)])], style: style).speeches[0]
  expect (fitted_speech.rx, fitted_speech.ry) == radii
}

test "a radius is the least that will do" (side: Length, padding: page.Margin) {
  radius = radius_for(side, padding, 1)
  expect radius == page.min_detail or 2 * (radius - 1).pow(2) < (side + 2 * padding).pow(2)
}

test "a thicker outline makes the ellipse larger, and leaves the same room inside it" {
  (size, inside) = each(((92, 42), (70, 35)), ((1, 1), (6, 6)))
  width = each(1, 2, 8, 100)
  style = style_of("outline_width", "{width}")
  fitted_speech =
    page_of([square_panel([speech("a", 1, size, (50, 50))])], style: style).speeches[0]
  expect (fitted_speech.rx - width, fitted_speech.ry - width) == inside
}

test "a conversation with no clear order is refused" {
  expect refusal(page_text([square_panel([said("a", 1), said("a", 2)])]))
    == `two speeches have the id "a"`
  expect refusal(page_text([square_panel([said("a", 1), said("b", 1)])]))
    == `"a" and "b" both have turn 1`
  expect refusal(page_text([square_panel([said("a", 2)]), square_panel([said("b", 1)])]))
    == `"b" is spoken before "a", but is in a later panel`
}

test "a speech is joined to the one before it by turn, wherever that's listed" {
  speeches = page_of([square_panel([joined(said("b", 7)), said("a", 2)])]).speeches
  expect speeches.map(each_one => each_one.joined) == [false, true]
}

test "a joined speech has to follow one by its speaker, in its panel" {
  (first, last) = (said("a", 1), joined(said("c", 3)))
  expect refusal(page_text([square_panel([said("d", 4), last])]))
    == `"c" is joined, but no speech comes before it`
  expect refusal(page_text([square_panel([first, last, said("b", 2, (50, 51))])]))
    == `"c" is joined to "b", which has a different speaker`
  expect refusal(page_text([square_panel([first]), square_panel([last])]))
    == `"c" is joined to "a", which has a different panel`
}

// With so few ids and turns, a list of these often has a clash.
type Few = Int where 0 <= it <= 3
type Line { panel: Few, id: Few, turn: Few }
type Script = List<Line> where it.size <= 4

test "a page is accepted just when its conversation has a clear order" (script: Script) {
  panels = [0, 1, 2, 3].map(index => {
    lines = script.filter(line => line.panel == index)
    square_panel(lines.map(line => said("s{line.id}", line.turn)))
  })

  is_clear = script.all(
    line => script.count(other => other.id == line.id or other.turn == line.turn) == 1
      and not script.any(other => other.turn > line.turn and other.panel < line.panel)
  )
  expect (refusal(page_text(panels)) == "accepted") == is_clear
}

test "a field that's left out has its documented default" {
  read_page = parse("\{\"faces\":[],\"panels\":[{square_panel([said("a", 1)])}]}")
  expect read_page.direction == :left_to_right
  expect read_page.style
    == Style { padding: 4, spacing: 8, tail_width: 16, tail_gap: 12, outline_width: 1 }
  expect read_page.speeches[0].text == "a"
  expect not read_page.speeches[0].joined
}

test "a misspelled field can't leave faces unprotected" {
  expect refusal(`{"panels":[]}`).contains("faces")
  expect refusal(`{"panels":[],"faces":[],"face":[]}`).contains("face")
}

test "a bad number or outline is refused, with its place" {
  expect refusal(page_text([], ["[[0,0],[1,1]]"])).contains("needs at least three corners")
  expect refusal(page_text([], [rectangle(0, 0, 1_000_001, 1)])).contains("faces[0].outline[1]")
  expect refusal(page_text([], ["[[0,0],[1.5,1],[0,1]]"])).contains("faces[0].outline[1]")
  expect refusal(page_text([square_panel([speech("a", 1, (0, 5), (0, 0))])])).contains("width")
}
