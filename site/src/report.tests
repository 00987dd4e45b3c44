import ./ledger { ledger_of }
import ./reading/cells { Separator }
import ./reading/guess { guess_layout }
import ./reading/sheet { Sheet, read_sheet }
import ./rules/carrying { carried_decisions }
import ./rules/decisions { Decisions }
import ./rules/deployment { unbounded }
import ./rules/marks { Limits, mark }
import ./wording { lasting_finding }

fn written(text: Str, layout: Layout) -> Text {
  sheet = read_sheet(text, layout)
  report(ledger_of(sheet.rows, [], Decisions {}, unbounded), :everything, sheet.heading, layout)
}

test "her separator and her spelling are kept, and missing headings are made up" {
  text = "7;4.3.26;8:00;61,500 ;10,25"
  expect written(text, guess_layout(text)).lines()
    == ["column_1;date;time;latitude;longitude;source_line;status;marks;reason", "{text};1;kept;;"]
}

table Scrap | text: Str {
  fix       | "2026-03-04 08:00,61.5,10.25"
  comma     | ","
  quote     | "\""
  word      | "lynx"
  newline   | "\n"
}

test "however ragged the text, the copy is a true table with a status for each row" (
  scraps: List<Scrap>,
) {
  text = scraps.map(scrap => scrap.text).join("")
  rows = csv.rows(written(text, Layout {}), ',')
  expect rows.size == 1 + text.lines().count(line => not line.is_blank())
  for cells in rows[1..] {
    expect cells.size == rows[0].size
    expect cells[cells.size - 3] is "kept" | "unreadable"
  }
}

test "no reason of hers can spill into another cell or row" {
  separator = each(Separator.comma, :semicolon, :tab, :bar, :spaces)
  layout = Layout { separator }
  gap = "{Char(separator.mark() else ' ')}"
  sheet = read_sheet("2026-03-04 08:00,61,10\n2026-03-04 09:00,62,11".replace(",", gap), layout)
  reason = "\"wet\", cold;\tdark|\r\nlost "
  var decisions = Decisions {}
  decisions.decide(1, :exclude, "")
  decisions.explain(1, reason)
  decisions.decide(2, :exclude, "")

  text = report(ledger_of(sheet.rows, [], decisions, unbounded), :left_out, [], layout)
  rows = csv.rows(text, separator.mark() else ',')
  expect rows.size == 3
  expect rows[1] == ["2026-03-04 08:00", "61", "10", "1", "excluded", "", reason]
  expect rows[2] == ["2026-03-04 09:00", "62", "11", "2", "excluded", "", "Excluded by hand."]
}

type Day = Int where 1 <= it <= 6
type Valley = Int where 1 <= it <= 3
type Stops = List<(Day, Valley)> where it.size <= 10

fn excluding_all(sheet: Sheet) -> Decisions {
  var decisions = Decisions {}
  for marked in mark(sheet.track(), Limits {}) {
    decisions.decide(marked.fix.line, :exclude, lasting_finding(marked))
  }

  decisions
}

test "a copy is the same whether she decided before its rows moved or after" (stops: Stops) {
  text = stops.map(((day, valley)) => "2026-03-0{day} 08:00,{valley},10\n").join("")
  (before, after) = (read_sheet(text, Layout {}), read_sheet("no fix\n{text}", Layout {}))
  carried = carried_decisions(excluding_all(before), before.rows, after.rows)
  copies = [carried, excluding_all(after)].map(decisions => {
    report(
      ledger_of(after.rows, mark(after.track(), Limits {}), decisions, unbounded),
      :everything,
      [],
      Layout {},
    )
  })

  expect copies[0] == copies[1]
}
