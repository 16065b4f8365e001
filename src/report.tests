import ./geometry { Point }
import ./samples { joined, page_of, panel, rectangle, said }

test "a verdict names its balloons, and the rules that its proof rests on" {
  witness = Point(0, 0)
  (proof_steps, harms): (List<Step>, Str) = each(
    ([:no_room(0)], "leaving the panel"),
    ([:no_room(0), :trespass(1, witness)], "leaving the panel or covering a face"),
    ([:overlap(0, 1, witness)], "overlapping"),
    (
      [:split(0, :x, 5), :disorder(0, 1), :overlap(0, 1, witness)],
      "overlapping or breaking the reading order",
    ),
  )

  expect Problem.impossible(Impossible { balloons: ["a", "b"], proof: proof_steps }).describe()
    == "proved impossible: \"a\", \"b\" can't be placed without {harms}"
}

test "a report can't be unsolved for no reason" {
  expect Report.parse(`{"status":"unsolved","problems":[]}`) fails
}

fn gave_up_on(ids: [Text]) -> Problem { :gave_up(GaveUp { balloons: ids, faults: [] }) }

test "joins are suggested just where they're allowed and missing, in panels that were given up on" {
  border = rectangle(0, 0, 99, 99)
  page = page_of([
    panel(border, [
      said("a", 1, (1, 0)),
      joined(said("b", 2, (1, 0))),
      said("c", 3, (1, 0)),
      said("d", 4, (2, 0)),
    ]),
    panel(border, [said("e", 5, (2, 0)), said("f", 6, (1, 0)), said("g", 7, (2, 0))]),
    panel(border, [said("h", 8, (1, 0)), said("i", 9, (1, 0))]),
  ])
  (problems, pairs): (List<Problem>, List<Text>) = each(
    ([gave_up_on(["d"])], [`"c" to "b"`]),
    ([gave_up_on(["e", "g"])], []),
    ([gave_up_on(["a", "b", "h"])], [`"c" to "b"`, `"i" to "h"`]),
    ([:impossible(Impossible { balloons: ["c"], proof: [] }), gave_up_on(["i"])], [`"i" to "h"`]),
  )

  advice = `a speaker's turns in a row can share one tail. Try "joined": true, to join `
  expect Unsolved { problems }.suggestions(page) == pairs.map(pair => advice + pair)
}
