// Works the page as she would, beside a plain list of her rows. The claims stop at the rules, so
// this is what shows that the buttons, the saving and the copies are wired to the right rows.
import csv
import random
import test_tabs { BrowserTab, css, wait }
import ../rules/decisions { Verdict }
import ./steps { change_to, open_with, square }

with test_tabs

// The rows are out of order, so that a line and a position in the track are never the same.
table Kind  | text: Str                     | mark: Str {
  neighbor  | "2026-03-05 02:00,0.02,30.02" | ""
  wild      | "2026-03-05 01:00,0.01,30.50" | "Impossible leap"
  failed    | "2026-03-04 06:00,,30.00"     | ""
  den_start | "2026-03-04 00:00,0.00,30.00" | "Stillness"
  den       | "2026-03-04 12:00,0.00,30.00" | "Stillness"
  den_again | "2026-03-04 12:00,0.00,30.00" | "Repeated time"
  den_end   | "2026-03-05 00:00,0.00,30.00" | "Stillness"
}

type Move = press(Kind, Verdict) | explain(Kind) | exclude_undecided | add_row_on_top | reload
data Plain { kind: Kind, verdict: Verdict? = none, reason: Text = "" }

fn text_of(rows: [Plain]) -> Text { "time,lat,lon\n" + rows.map(row => row.kind.text).join("\n") }

fn label_of(verdict: Verdict) -> Text {
  if verdict == :keep { "Keep" } else { "Exclude" }
}

fn make_move(tab: BrowserTab, edit rows: List<Plain>, move: Move) {
  match move {
    :press(:failed, _) => return
    :press(kind, verdict) => {
      at = place_of(rows, kind)
      tab.click(css(".rows [aria-label='{label_of(verdict)} line {at + 2}']"))
      rows[at] = Plain { kind, verdict: if rows[at].verdict == verdict { none } else { verdict } }
    }
    :explain(kind) => {
      at = place_of(rows, kind)
      if rows[at].verdict is none { return }
      rows[at].reason = "Seen, \"{kind.name}\""
      tab.click(css("tbody tr:nth-child({at + 1}) .subject"))
      tab.type(css(".inspector .reason"), rows[at].reason)
    }
    :exclude_undecided => {
      open = [Kind.wild, :den_again].filter(kind => rows[place_of(rows, kind)].verdict is none)
      if not open.is_empty() { tab.click("Exclude {open.size} undecided") }
      for kind in open { rows[place_of(rows, kind)].verdict = :exclude }
    }
    :add_row_on_top => {
      rows.insert(0, Plain { kind: :failed })
      change_to(tab, text_of(rows))
    }
    :reload => tab.reload()
  }
}

fn place_of(rows: [Plain], kind: Kind) -> Int {
  rows.find_where(row => row.kind == kind) else panic("no row is ever removed")
}

fn expect_copy(tab: BrowserTab, rows: [Plain]) {
  tab.click("Copy out")
  copied = csv.rows(tab.value("Text to copy"), ',')
  expect copied.size == rows.size + 1
  for at, row in rows {
    [time, latitude, longitude, line, status, marks, reason] =
      copied[at + 1] else panic("a row has seven cells")
    (fate, fallback) = match row.verdict {
      _ if row.kind == :failed => ("unreadable", "Latitude is not a number from -90 to 90.")
      none => ("kept", "")
      some(:keep) => ("kept", "Checked and kept.")
      some(:exclude) =>
        ("excluded", if row.kind == :neighbor { "Excluded by hand." } else { row.kind.mark })
    }

    expect "{time},{latitude},{longitude}" == row.kind.text
    expect line == "{at + 2}" and status == fate and marks.cut(':').0 == row.kind.mark
    expect reason.cut(':').0 == if row.reason.is_empty() { fallback } else { row.reason }
  }

  tab.click("Close")
}

fn expect_agreement(moves: [Move]) {
  var rows = Kind.all.map(kind => Plain { kind })
  tab = open_with(text_of(rows))
  for move in moves {
    make_move(tab, edit rows, move)
    expect_copy(tab, rows)
  }

  tab.click("Change data")
  expect tab.value("Pasted text") == text_of(rows)
}

test "one of each move leaves every row with its own verdict and reason" {
  set_time_limit(120s)
  expect_agreement([
    :press(:den, :exclude), :explain(:den), :press(:wild, :keep), :exclude_undecided,
    :explain(:den_again), :add_row_on_top, :press(:neighbor, :exclude), :reload,
    :press(:wild, :keep), :press(:den, :keep),
  ])
}

// Opening the page takes seconds, so a few long runs try more than many short ones would.
test "whatever she does, the copy agrees with a plain list and her text is unchanged" {
  set_time_limit(120s)
  var moves: List<Move> = [:exclude_undecided, :exclude_undecided, :add_row_on_top, :reload]
  for kind in Kind.all {
    moves.extend([:press(kind, :keep), :press(kind, :exclude), :explain(kind)])
  }

  var rng = random.new(each(1, 2, 3))
  rng.shuffle(edit moves)
  expect_agreement(moves)
}

type Press = own | ticked(reason: Text) | undo_excluding_all

test "whichever button she presses, her reason stays or Undo brings it back" {
  set_time_limit(120s)
  verdict = each(Verdict.keep, :exclude)
  press = each(Press.own, :ticked(""), :ticked("All"), :undo_excluding_all)
  tab = open_with(square)
  tab.click("Exclude 1 undecided")
  tab.type("Reason for line 4", "In the lake")
  if press != :undo_excluding_all { wait(1m) }
  rows = tab.texts(css("tbody tr, .tally"))
  match press {
    :own => tab.click(css(".ranking [aria-label='{label_of(verdict)} line 4']"))
    :ticked(reason) => {
      tab.click("Select all rows shown")
      tab.type("Reason for the ticked rows", reason)
      tab.click("{label_of(verdict)} 5 ticked")
    }
    :undo_excluding_all => tab.click("Undo")
  }

  if not tab.has_text(css("tbody"), "In the lake") {
    tab.click("Undo")
    expect tab.texts(css("tbody tr, .tally")) == rows
  }

  expect tab.value("Reason for line 4") == "In the lake"
}
