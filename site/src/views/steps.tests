// What the page tests share.
import csv
import test_tabs { BrowserTab, css, open_tab }

// A square on the equator with sides of 0.02°, or 2.224 km, so its area is 4.9 km². Line 4 leaps
// 0.2° east of it, which adds a triangle of 24.7 km². Line 6 is unreadable.
pub const square = """
  time,lat,lon,note
  2026-03-04 01:00,0.00,30.00,collared
  2026-03-04 02:00,0.00,30.02,
  2026-03-04 03:00,0.01,30.22,"weak, 2D"
  2026-03-04 04:00,0.02,30.02,
  battery low
  2026-03-04 05:00,0.02,30.00,
  """

// Lines 2 to 6 and line 14 are from the office, and line 10 is a leap.
pub const season = """
  time,lat,lon
  2026-05-01 00:00,61.1000,11.4500
  2026-05-01 12:00,61.1001,11.4500
  2026-05-02 00:00,61.1000,11.4501
  2026-05-02 06:00,,
  2026-05-02 12:00,61.1000,11.4500
  2026-05-02 16:00,61.4000,11.0000
  2026-05-02 20:00,61.4200,11.0000
  2026-05-03 00:00,61.4200,11.0400
  2026-05-03 04:00,61.4100,11.4000
  2026-05-03 08:00,61.4000,11.0400
  2026-05-03 12:00,61.4100,11.0200
  2026-05-03 23:59:30,61.3900,11.0200
  2026-05-06 00:00,61.1000,11.4500
  """

// With a highest DOP of 5, line 4 is a High DOP that stretches the range from 4.7 to 11.8 km².
pub const five_fixes = """
  time,lat,lon,HDOP
  2026-05-02 00:00,61.4000,11.0000,1.2
  2026-05-02 04:00,61.4200,11.0000,2.0
  2026-05-02 08:00,61.4800,11.0200,9.5
  2026-05-02 12:00,61.4200,11.0400,1.4
  2026-05-02 16:00,61.4000,11.0400,1.1
  """

// The five fixes under another heading, with `gap` for their commas and `ending` after each.
pub fn five_under(heading: Str, gap: Str = ",", ending: Str = "") -> Text {
  rows = five_fixes.lines()[1..].map(row => "{row.replace(",", gap)}{ending}")
  "{heading}\n{rows.join("\n")}"
}

pub fn start_at(tab: BrowserTab, text: Str) {
  tab.type("Deployment starts", text)
  tab.press("enter")
}

pub fn end_at(tab: BrowserTab, text: Str) {
  tab.type("Deployment ends", text)
  tab.press("enter")
}

// This leaves out the season's fixes from the office.
pub fn deploy(tab: BrowserTab) {
  start_at(tab, "2026-05-02 16:00")
  end_at(tab, "2026-05-03")
}

pub fn bounds(tab: BrowserTab) -> List<Text> {
  [tab.value("Deployment starts"), tab.value("Deployment ends")]
}

pub fn limit_dop(tab: BrowserTab, text: Str) {
  tab.type("Highest DOP", text)
  tab.press("enter")
}

// One of the copies, as she gets it.
pub fn copy_text(tab: BrowserTab, part: Str = "Every row") -> Text {
  tab.click("Copy out")
  tab.click(css("[role='tab']", showing: part))
  text = tab.value("Text to copy")
  tab.click("Copy")
  expect tab.copied() == text
  tab.click("Close")
  text
}

// The line, status, marks and reason of each row in a copy that has commas.
pub fn outcomes(tab: BrowserTab, part: Str = "Every row") -> List<List<Text>> {
  csv.rows(copy_text(tab, part: part), ',')[1..].map(cells => cells[cells.size - 4..])
}

// Each marked row's line and its first mark, such as "4 High DOP".
pub fn marks(tab: BrowserTab) -> List<Text> {
  outcomes(tab).filter(it => it[2] != "").map(it => "{it[0]} {it[2].cut(':').0}")
}

// The line and the reason of each row that's left out.
pub fn left_out(tab: BrowserTab) -> List<Text> {
  outcomes(tab, part: "Left out").map(it => "{it[0]} {it[3]}")
}

pub fn tally(tab: BrowserTab) -> Text {
  [only] = tab.texts(css(".rows .tally")) else panic("the page has one tally")
  copy only
}

// What `five_fixes` give, however they're laid out. `line` has the High DOP.
pub fn expect_usual_answer(tab: BrowserTab, line: Int = 4, unreadable: Int = 0) {
  expect tab.texts(css("h1")) == ["1 doubtful fix stretches this range from 4.7 to 11.8 km²"]
  expect tab.texts(css(".ranking .subject > span")) == ["High DOP on line {line}"]
  expect tab.texts(css("tbody .finding")) == ["High DOP: the collar reported 9.5."]
  expect tally(tab) == "5 kept, 0 excluded, {unreadable} unreadable"
}

// Chooses a fix in the table, where line 1 is the heading.
pub fn choose_line(tab: BrowserTab, line: Int) {
  tab.click(css("tbody tr:nth-child({line - 1}) .subject"))
}

// Opens the page, and leaves the text in its paste box.
pub fn open_paste_box(text: Str, browser: Str = "tab") -> BrowserTab {
  tab = open_tab("/", browser: browser)
  tab.click("Paste your data")
  tab.paste("Pasted text", text)
  tab
}

pub fn open_with(text: Str, browser: Str = "tab") -> BrowserTab {
  tab = open_paste_box(text, browser: browser)
  tab.click("Check this track")
  tab
}

// The text needs a DOP column, or the page has no field for the limit.
pub fn open_with_dop_limit(text: Str, limit: Str = "5") -> BrowserTab {
  tab = open_with(text)
  limit_dop(tab, limit)
  tab
}

pub fn change_to(tab: BrowserTab, text: Str) {
  tab.click("Change data")
  tab.click("Clear")
  tab.paste("Pasted text", text)
  tab.click("Check this track")
}
