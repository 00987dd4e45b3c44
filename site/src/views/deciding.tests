// Works the page as she would, beside a plain list of her rows. The claims stop at the rules, so
// this is what shows that the buttons, the saving and the copies are wired to the right rows.
import csv
import random
import test_tabs { BrowserTab, css, wait }
import ../rules/decisions { Verdict }
import ./steps {
  change_to, choose_line, copy_text, deploy, end_at, limit_dop, open_with, square, start_at, tally,
}

with test_tabs

// The rows are out of order, so that a line and a position in the track are never the same.
table Kind  | text: Str                       | mark: Str {
  neighbor  | "2026-03-05 02:00,0.02,30.02,9" | ""
  wild      | "2026-03-05 01:00,0.01,30.50,9" | "Impossible leap"
  failed    | "2026-03-04 06:00,,30.00,9"     | ""
  den_start | "2026-03-04 00:00,0.00,30.00,5" | "Stillness"
  den       | "2026-03-04 12:00,0.00,30.00,9" | "Stillness"
  den_again | "2026-03-04 12:00,0.00,30.00,9" | "Repeated time"
  den_end   | "2026-03-05 00:00,0.00,30.00,"  | "Stillness"
}

table Span | start: Str         | end: Str {
  whole    | ""                 | ""
  early    | ""                 | "2026-03-04"
  late     | "2026-03-04 12:00" | ""
}

table outside_as(span: Span, kind: Kind) -> Str? {
  :early | :neighbor or :wild or :den_end => "After the deployment."
  :late  | :den_start                     => "Before the deployment."
  _      | _                              => none
}

// `is_limited` is whether the highest DOP is 5.
data Settings { span: Span = :whole, is_limited: Bool = false }

// Either bound leaves too little of the den to make a spell, and then its DOP counts against it.
fn mark_of(settings: Settings, kind: Kind) -> Str {
  if outside_as(settings.span, kind) is not none { return "" }
  if settings.span == :whole or kind.mark != "Stillness" { return kind.mark }
  if settings.is_limited and kind.text.ends_with(",9") { "High DOP" } else { "" }
}

type Move =
  | press(Kind, Verdict)
  | explain(Kind)
  | exclude_undecided
  | add_row_on_top
  | reload
  | deploy(Span)
  | limit(Bool)

// `mark` is the one that it had when she decided.
data Plain { kind: Kind, verdict: Verdict? = none, mark: Text = "", reason: Text = "" }

fn text_of(rows: [Plain]) -> Text {
  "time,lat,lon,DOP\n" + rows.map(row => row.kind.text).join("\n")
}

fn label_of(verdict: Verdict) -> Text {
  if verdict == :keep { "Keep" } else { "Exclude" }
}

fn make_move(tab: BrowserTab, edit rows: List<Plain>, edit settings: Settings, move: Move) {
  match move {
    :press(:failed, _) => return
    :press(kind, _) | :explain(kind) if outside_as(settings.span, kind) is not none => {
      at = place_of(rows, kind)
      choose_line(tab, at + 2)
      expect tab.count(css("[aria-label$=' line {at + 2}']")) == 0
    }
    :press(kind, verdict) => {
      at = place_of(rows, kind)
      tab.click(css(".rows [aria-label='{label_of(verdict)} line {at + 2}']"))
      rows[at] = Plain {
        kind,
        verdict: if rows[at].verdict == verdict { none } else { verdict },
        mark: mark_of(settings, kind),
      }
    }
    :explain(kind) => {
      at = place_of(rows, kind)
      if rows[at].verdict is none { return }
      rows[at].reason = "Seen, \"{kind.name}\""
      choose_line(tab, at + 2)
      tab.type(css(".inspector .reason"), rows[at].reason)
    }
    :exclude_undecided => {
      open = Kind.all.filter(
        kind => rows[place_of(rows, kind)].verdict is none
          and mark_of(settings, kind) is not "" | "Stillness"
          and not (kind == :den_again and is_repeat_left(rows, settings))
      )
      if not open.is_empty() { tab.click("Exclude {open.size} undecided") }
      for kind in open {
        rows[place_of(rows, kind)] = Plain {
          kind,
          verdict: :exclude,
          mark: mark_of(settings, kind),
        }
      }
    }
    :add_row_on_top => {
      rows.insert(0, Plain { kind: :failed })
      change_to(tab, text_of(rows))
    }
    :reload => tab.reload()
    :deploy(next) => {
      start_at(tab, next.start)
      end_at(tab, next.end)
      settings.span = next
    }
    :limit(is_limited) => {
      limit_dop(tab, if is_limited { "5" } else { "" })
      settings.is_limited = is_limited
    }
  }
}

// The den's repeat is left for her if its twin is excluded or a High DOP. With a limit, though, the
// repeat is over it too.
fn is_repeat_left(rows: [Plain], settings: Settings) -> Bool {
  rows[place_of(rows, :den)].verdict == :exclude and not settings.is_limited
}

fn place_of(rows: [Plain], kind: Kind) -> Int {
  rows.find_where(row => row.kind == kind) else panic("no row is ever removed")
}

fn expect_copy(tab: BrowserTab, rows: [Plain], settings: Settings) {
  copied = csv.rows(copy_text(tab), ',')
  expect copied.size == rows.size + 1
  for at, row in rows {
    [time, latitude, longitude, dop, line, status, marks, reason] =
      copied[at + 1] else panic("a row has eight cells")
    outside = outside_as(settings.span, row.kind)
    hers = if outside is none or row.verdict == :exclude { row.reason } else { "" }
    (fate, fallback) = match row.verdict {
      _ if row.kind == :failed => ("unreadable", "Latitude is not a number from -90 to 90.")
      _ if outside is some(why) => ("excluded", why)
      none => ("kept", "")
      some(:keep) => ("kept", "Checked and kept.")
      some(:exclude) =>
        ("excluded", if row.mark.is_empty() { "Excluded by hand." } else { row.mark[..] })
    }

    expect "{time},{latitude},{longitude},{dop}" == row.kind.text
    expect line == "{at + 2}" and status == fate and marks.cut(':').0 == mark_of(settings, row.kind)
    expect reason.cut(':').0 == if hers.is_empty() { fallback } else { hers }
  }
}

fn expect_agreement(moves: [Move]) {
  var rows = Kind.all.map(kind => Plain { kind }), settings = Settings {}
  tab = open_with(text_of(rows))
  for move in moves {
    make_move(tab, edit rows, edit settings, move)
    expect_copy(tab, rows, settings)
  }

  tab.click("Change data")
  expect tab.value("Pasted text") == text_of(rows)
}

test "one of each move leaves every row with its own verdict and reason" {
  set_time_limit(120s)
  expect_agreement([
    :press(:den, :exclude), :explain(:den), :press(:wild, :keep), :exclude_undecided,
    :limit(true), :exclude_undecided, :explain(:den_again), :add_row_on_top,
    :press(:neighbor, :exclude), :reload,
    :press(:wild, :keep), :press(:den, :keep),
  ])
}

test "whatever happens while fixes are outside, their decisions are there when they come back" {
  set_time_limit(120s)
  expect_agreement([
    :press(:den_start, :exclude), :press(:den_end, :keep), :explain(:den_end),
    :press(:neighbor, :exclude), :explain(:neighbor), :deploy(:early), :exclude_undecided,
    :press(:den_end, :exclude), :add_row_on_top, :deploy(:late), :reload, :explain(:den_start),
    :deploy(:whole),
  ])
}

test "however the highest DOP changes, each decision stays as she made it" {
  set_time_limit(120s)
  expect_agreement([
    :limit(true), :deploy(:late), :exclude_undecided, :limit(false), :reload, :press(:den, :keep),
    :explain(:den), :limit(true), :exclude_undecided, :add_row_on_top, :deploy(:whole),
  ])
}

// Opening the page takes seconds, so a few long runs try more than many short ones would.
test "whatever she does, the copy agrees with a plain list and her text is unchanged" {
  set_time_limit(120s)
  var moves: List<Move> = [
    :exclude_undecided, :exclude_undecided, :add_row_on_top, :reload, :limit(true), :limit(false),
  ]
  for span in Span.all { moves.push(:deploy(span)) }
  for kind in Kind.all {
    moves.extend([:press(kind, :keep), :press(kind, :exclude), :explain(kind)])
  }

  var rng = random.new(each(1, 2, 3))
  rng.shuffle(edit moves)
  expect_agreement(moves)
}

type Press = own | ticked(reason: Text) | undo_excluding_all

test "whichever button she presses, her reason stays or Undo brings it back" {
  set_time_limit(120s)
  verdict = each(Verdict.keep, :exclude)
  press = each(Press.own, :ticked(""), :ticked("All"), :undo_excluding_all)
  tab = open_with(square)
  tab.click("Exclude 1 undecided")
  tab.type("Reason for line 4", "In the lake")
  if press != :undo_excluding_all { wait(1m) }
  (rows, counts) = (tab.texts(css("tbody tr")), tally(tab))
  match press {
    :own => tab.click(css(".ranking [aria-label='{label_of(verdict)} line 4']"))
    :ticked(reason) => {
      tab.click("Select all rows shown")
      tab.type("Reason for the ticked rows", reason)
      tab.click("{label_of(verdict)} 5 ticked")
    }
    :undo_excluding_all => tab.click("Undo")
  }

  if not tab.has_text(css("tbody"), "In the lake") {
    tab.click("Undo")
    expect tab.texts(css("tbody tr")) == rows and tally(tab) == counts
  }

  expect tab.value("Reason for line 4") == "In the lake"
}
