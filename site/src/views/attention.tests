import csv
import test_tabs { BrowserTab, css, open_tab }
import ./steps { open_with }

with test_tabs

test "the sample's silence and den are each flagged once" {
  tab = open_tab("/")
  expect tab.texts(css(".attention .subject > span"))
    == ["Long silence at line 126", "Stillness at lines 176 to 207"]
  expect tab.has_text(css(".attention"), "16 May: first fix in 60 hours.")
  expect tab.has_text(css(".attention"), "20 May: hardly moved for 62 hours.")
}

test "each limit clears its own flag" {
  (field, entry, left) = each(
    ("Hours of silence", "60", "Stillness"),
    ("Hours of stillness", "63", "Long silence"),
    ("Meters of stillness", "5", "Long silence"),
  )
  tab = open_tab("/")
  tab.type(field, entry)
  tab.press("enter")
  expect tab.texts(css(".attention strong")) == [left]
}

// A collar that lies in one place from 4 May. The fixes on the lines in `strays` are 111 m off.
fn lying(count: Int, hours_apart: Int, strays: [Int]) -> Text {
  var text = "time,lat,lon\n"
  for i in 0..count {
    (day, hour) = (4 + i * hours_apart / 24, i * hours_apart % 24)
    latitude = if strays.has(i + 2) { "61.4010" } else { "61.4000" }
    text.add("2026-05-{day.zero_pad(2)} {hour.zero_pad(2)}:00,{latitude},11.0000\n")
  }

  text
}

// The lines that have each mark in her copy, such as "Stillness: 2 3 4".
fn marked_lines(tab: BrowserTab) -> List<Text> {
  tab.click("Copy out")
  rows = csv.rows(tab.value("Text to copy"), ',')
  tab.click("Close")
  var found = List<Text>()
  for name in ["Impossible leap", "Repeated time", "Long silence", "Fast step", "Stillness"] {
    lines = rows.filter(cells => cells[5].contains(name)).map(cells => cells[3])
    if not lines.is_empty() { found.push("{name}: {lines.join(" ")}") }
  }

  found
}

fn listed(tab: BrowserTab) -> List<Text> { tab.texts(css(".attention .subject > span")) }

test "a spell lasts through single strays, which get no mark" {
  tab = open_with(lying(19, 4, [5, 11, 17]))
  expect listed(tab) == ["Stillness at lines 2 to 20"]
  expect tab.texts(css(".caption .title")) == ["Still for 3 days"]
  expect marked_lines(tab) == ["Stillness: 2 3 4 6 7 8 9 10 12 13 14 15 16 18 19 20"]
}

test "two strays in a row end a spell" {
  tab = open_with(lying(19, 4, [5, 10, 11, 17]))
  expect listed(tab) == ["Stillness at lines 2 to 9", "Stillness at lines 12 to 20"]
  expect tab.has_text(css(".attention"), "4 May: hardly moved for 28 hours.")
  expect tab.has_text(css(".attention"), "5 May: hardly moved for 32 hours.")
  expect marked_lines(tab) == ["Stillness: 2 3 4 6 7 8 9 12 13 14 15 16 18 19 20"]
}

test "a spell lasts through silences, which are still marked" {
  tab = open_with(lying(5, 48, []))
  expect listed(tab).filter(it => it.starts_with("Still")) == ["Stillness at lines 2 to 6"]
  expect tab.has_text(css(".attention"), "4 May: hardly moved for 8 days.")
  expect tab.texts(css(".caption .title")) == ["Silent for 48 hours", "Still for 8 days"]
  expect marked_lines(tab) == ["Long silence: 3 4 5 6", "Stillness: 2 3 4 5 6"]
}
