import ../reading/sheet { Layout, read_sheet }
import ./deployment { unbounded }

fn rows_at(hours: [Int]) -> List<Row> {
  read_sheet(hours.map(hour => "2026-03-04 {hour}:00,61,10").join("\n"), Layout {}).rows
}

test "an undecided row is kept, and an unreadable one stays unreadable whatever was decided" {
  var decisions = Decisions {}
  decisions.decide(1, :keep, "")
  decisions.decide(2, :exclude, "")
  decisions.decide(3, :exclude, "")
  expect tally_of(rows_at([1, 2, 99, 4, 5, 98]), decisions, unbounded)
    == Tally { kept: 3, excluded: 1, unreadable: 2 }
}

test "a reason survives the same verdict, but not the opposite one" {
  var decisions = Decisions {}
  decisions.decide(1, :exclude, "Leap")
  decisions.explain(1, "In the lake")
  decisions.decide(1, :exclude, "")
  expect decisions.by_line.get(1)
    == Decision { verdict: :exclude, finding: "Leap", reason: "In the lake" }
  decisions.decide(1, :keep, "")
  expect decisions.by_line.get(1) == Decision { verdict: :keep }
}

test "decisions follow their rows into new text, and go when their rows do" {
  var decisions = Decisions {}
  decisions.decide(2, :exclude, "")
  decisions.decide(3, :keep, "")
  moved = decisions.carried(rows_at([5, 5, 6]), rows_at([1, 2, 5, 5, 7]))
  expect moved.by_line.keys() == [4]
  expect moved.excludes(4)
}

test "each copy of a row keeps its own verdict and reason when the rows are reordered" {
  var decisions = Decisions {}
  decisions.decide(1, :keep, "")
  decisions.decide(3, :exclude, "Repeated time")
  decisions.explain(3, "Sent twice")
  moved = decisions.carried(rows_at([5, 6, 5]), rows_at([6, 7, 8, 5, 5, 5]))
  expect moved.by_line.keys() == [4, 5]
  expect moved.by_line.values() == decisions.by_line.values()
}
