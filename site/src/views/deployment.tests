import csv
import test_tabs { BrowserTab, css }
import ./steps { bounds, deploy, end_at, open_with, season, start_at }

with test_tabs

// The line, status, marks and reason of each row in one of the copies.
fn copied(tab: BrowserTab, part: Str) -> List<List<Text>> {
  tab.click("Copy out")
  tab.click(css("[role='tab']", showing: part))
  rows = csv.rows(tab.value("Text to copy"), ',')
  tab.click("Close")
  rows[1..].map(cells => cells[3..])
}

fn marks(tab: BrowserTab) -> List<Text> {
  copied(tab, "Every row").filter(it => it[2] != "").map(it => "{it[0]} {it[2].cut(':').0}")
}

fn left_out(tab: BrowserTab) -> List<Text> { copied(tab, "Left out").map(it => "{it[0]} {it[3]}") }

fn tally(tab: BrowserTab) -> Text { tab.texts(css(".tally"))[0] }

test "the fixes from the office are excluded, and lose their marks" {
  tab = open_with(season)
  expect bounds(tab) == ["", ""]
  expect tab.texts(css("h1")) == ["1 doubtful fix stretches this range from 64.8 to 393.2 km²"]
  expect marks(tab) == [
    "2 Stillness", "3 Stillness", "4 Stillness", "6 Stillness", "7 Fast step", "10 Impossible leap",
    "14 Long silence",
  ]
  expect tab.count(css(".attention li")) == 3

  deploy(tab)
  expect tab.texts(css("h1")) == ["1 doubtful fix stretches this range from 5.9 to 37.2 km²"]
  expect marks(tab) == ["10 Impossible leap"]
  expect tab.texts(css(".added")) == ["+31.3 km²"]
  expect tab.count(css(".attention li")) == 0
  expect tally(tab) == "7 kept, 5 excluded, 1 unreadable"
  expect left_out(tab) == [
    "2 Before the deployment.", "3 Before the deployment.", "4 Before the deployment.",
    "5 No position was recorded.", "6 Before the deployment.", "14 After the deployment.",
  ]
}

test "a fix on the start is inside, and one a second before it isn't" {
  tab = open_with(season)
  start_at(tab, "2026-05-01 12:00")
  expect left_out(tab) == ["2 Before the deployment.", "5 No position was recorded."]
  expect marks(tab).filter(it => it.contains("Still"))
    == ["3 Stillness", "4 Stillness", "6 Stillness"]
  expect tab.has_text(css(".attention ul"), "hardly moved for 24 hours")

  start_at(tab, each("2026-05-01 12:00:01", "2026-05-02"))
  expect left_out(tab)
    == ["2 Before the deployment.", "3 Before the deployment.", "5 No position was recorded."]
  expect marks(tab) == ["7 Fast step", "10 Impossible leap", "14 Long silence"]
}

fn decide(tab: BrowserTab, verb: Str, line: Int, reason: Str) {
  tab.click(css("tbody tr:nth-child({line - 1}) .subject"))
  tab.click(css(".inspector [aria-label='{verb} line {line}']"))
  tab.type(css(".inspector .reason"), reason)
}

fn tick(tab: BrowserTab, line: Int) {
  tab.click(css("tbody tr:nth-child({line - 1}) [type='checkbox']"))
}

test "her decisions and reasons wait outside the deployment, and come back with their fixes" {
  tab = open_with(season)
  decide(tab, "Exclude", 2, "bench test")
  decide(tab, "Exclude", 3, "")
  decide(tab, "Keep", 14, "seen by the warden")
  deploy(tab)
  expect left_out(tab) == [
    "2 bench test", "3 Before the deployment.", "4 Before the deployment.",
    "5 No position was recorded.", "6 Before the deployment.", "14 After the deployment.",
  ]
  expect tab.count(css("tbody .verdict")) == 7 and tab.count(css(".reason")) == 0

  for line in [4, 8] { tick(tab, line) }
  tab.click("Exclude 1 ticked")
  start_at(tab, "")
  end_at(tab, "")
  rows = copied(tab, "Every row")
  expect rows.filter(it => it[1] == "excluded").map(it => it[0]) == ["2", "3", "8"]
  expect [0, 2, 12].map(i => "{rows[i][0]} {rows[i][1]} {rows[i][3]}")
    == ["2 excluded bench test", "4 kept ", "14 kept seen by the warden"]
}

test "a reason for the ticked rows doesn't replace one that's waiting" {
  tab = open_with(season)
  decide(tab, "Exclude", 2, "bench test")
  deploy(tab)
  tab.click("Select all rows shown")
  tab.type("Reason for the ticked rows", "all")
  tab.click(each("Keep 7 ticked", "Exclude 7 ticked"))
  start_at(tab, "")
  expect left_out(tab)[..2] == ["2 bench test", "5 No position was recorded."]
}

test "Undo brings back an erased reason, even if its fix has since gone outside" {
  tab = open_with(season)
  decide(tab, "Exclude", 2, "bench test")
  tab.click(css(".inspector [aria-label='Keep line 2']"))
  deploy(tab)
  tab.click("Undo")
  expect left_out(tab)[0] == "2 bench test"
}

test "a bound that makes no sense is refused with a reason, and changes nothing" {
  tab = open_with(season)
  deploy(tab)
  (text, why) = each(
    ("2026-02-30", "“2026-02-30” isn’t a real date"),
    ("03/05/2026", "written like 2026-05-02"),
    ("2026-05-04", "can’t start at 2026-05-04, since that’s later than its end, 2026-05-03."),
  )
  start_at(tab, text)
  expect tab.has_text(css(".deployment [role='alert']"), why)
  expect bounds(tab) == ["2026-05-02 16:00", "2026-05-03"]
  expect tally(tab) == "7 kept, 5 excluded, 1 unreadable"
  start_at(tab, "2026-05-03")
  expect tab.count(css(".deployment [role='alert']")) == 0
}

test "a deployment can be one instant long" {
  tab = open_with(season)
  start_at(tab, "2026-05-03 04:00")
  end_at(tab, "2026-05-03 04:00")
  expect copied(tab, "Kept only") == [["10", "kept", "", ""]]
}
