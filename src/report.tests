import ./geometry { Point }

test "a verdict names its balloons, and the rules that its proof rests on" {
  witness = Point(0, 0)
  (proof_steps, harms): (List<Step>, Str) = each(
    ([:no_room(0)], "leaving the panel"),
    ([:no_room(0), :trespass(1, witness)], "leaving the panel or covering a face"),
    ([:overlap(0, 1, witness)], "overlapping"),
    (
      [:split(0, :x, 5), :disorder(0, 1), :overlap(0, 1, witness)],
      "overlapping or breaking the reading order",
    ),
  )

  expect Problem.impossible(Impossible { balloons: ["a", "b"], proof: proof_steps }).describe()
    == "proved impossible: \"a\", \"b\" can't be placed without {harms}"
}

test "a report can't be unsolved for no reason" {
  expect Report.parse(`{"status":"unsolved","problems":[]}`) fails
}
