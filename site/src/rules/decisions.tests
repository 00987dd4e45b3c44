test "a reason survives the same verdict, but not the opposite one" {
  var decisions = Decisions {}
  decisions.decide(1, :exclude, "Leap")
  decisions.explain(1, "In the lake")
  decisions.decide(1, :exclude, "")
  expect decisions.by_line.get(1)
    == Decision { verdict: :exclude, finding: "Leap", reason: "In the lake" }
  decisions.decide(1, :keep, "")
  expect decisions.by_line.get(1) == Decision { verdict: :keep }
}
