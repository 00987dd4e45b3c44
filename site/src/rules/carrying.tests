import ./walks { rows_at }

test "decisions follow their rows into new text, and go when their rows do" {
  var decisions = Decisions {}
  decisions.decide(2, :exclude, "")
  decisions.decide(3, :keep, "")
  moved = carried_decisions(decisions, rows_at([5, 5, 6]), rows_at([1, 2, 5, 5, 7]))
  expect moved.by_line.keys() == [4]
  expect moved.excludes(4)
}

test "each copy of a row keeps its own verdict and reason when the rows are reordered" {
  var decisions = Decisions {}
  decisions.decide(1, :keep, "")
  decisions.decide(3, :exclude, "Repeated time")
  decisions.explain(3, "Sent twice")
  moved = carried_decisions(decisions, rows_at([5, 6, 5]), rows_at([6, 7, 8, 5, 5, 5]))
  expect moved.by_line.keys() == [4, 5]
  expect moved.by_line.values() == decisions.by_line.values()
}
