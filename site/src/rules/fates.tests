import ./deployment { unbounded }
import ./walks { rows_at }

test "an undecided row is kept, and an unreadable one stays unreadable whatever was decided" {
  var decisions = Decisions {}
  decisions.decide(1, :keep, "")
  decisions.decide(2, :exclude, "")
  decisions.decide(3, :exclude, "")
  expect tally_of(rows_at([1, 2, 99, 4, 5, 98]), decisions, unbounded)
    == Tally { kept: 3, excluded: 1, unreadable: 2 }
}
