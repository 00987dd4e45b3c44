import test_tabs { BrowserTab, css, open_tab }
import ./steps { open_with, outcomes }

with test_tabs

test "the sample's silence and den are each flagged once" {
  tab = open_tab("/")
  expect tab.texts(css(".attention .subject > span"))
    == ["Long silence at line 126", "Stillness at lines 176 to 207"]
  expect tab.has_text(css(".attention"), "16 May: first fix in 60 hours.")
  expect tab.has_text(css(".attention"), "20 May: hardly moved for 62 hours.")
}

test "each limit clears its own flag" {
  (field, entry, left) = each(
    ("Hours of silence", "60", "Stillness"),
    ("Hours of stillness", "63", "Long silence"),
    ("Meters of stillness", "5", "Long silence"),
  )
  tab = open_tab("/")
  tab.type(field, entry)
  tab.press("enter")
  expect tab.texts(css(".attention strong")) == [left]
}

// A collar that lies in one place from 4 May. The fixes on the lines in `strays` are 111 m off.
fn lying(count: Int, hours_apart: Int, strays: [Int]) -> Text {
  var text = "time,lat,lon\n"
  for i in 0..count {
    (day, hour) = (4 + i * hours_apart / 24, i * hours_apart % 24)
    latitude = if strays.has(i + 2) { "61.4010" } else { "61.4000" }
    text.add("2026-05-{day.zero_pad(2)} {hour.zero_pad(2)}:00,{latitude},11.0000\n")
  }

  text
}

// The lines that have each mark in her copy, such as "Stillness: 2 3 4".
fn lines_by_mark(tab: BrowserTab) -> List<Text> {
  rows = outcomes(tab)
  var found = List<Text>()
  for name in ["Impossible leap", "Repeated time", "Long silence", "Fast step", "Stillness"] {
    lines = rows.filter(cells => cells[2].contains(name)).map(cells => cells[0])
    if not lines.is_empty() { found.push("{name}: {lines.join(" ")}") }
  }

  found
}

fn listed(tab: BrowserTab) -> List<Text> { tab.texts(css(".attention .subject > span")) }

test "a spell lasts through single strays, which get no mark" {
  tab = open_with(lying(19, 4, [5, 11, 17]))
  expect listed(tab) == ["Stillness at lines 2 to 20"]
  expect tab.texts(css(".caption .title")) == ["Still for 3 days"]
  expect lines_by_mark(tab) == ["Stillness: 2 3 4 6 7 8 9 10 12 13 14 15 16 18 19 20"]
}

test "two strays in a row end a spell" {
  tab = open_with(lying(19, 4, [5, 10, 11, 17]))
  expect listed(tab) == ["Stillness at lines 2 to 9", "Stillness at lines 12 to 20"]
  expect tab.has_text(css(".attention"), "4 May: hardly moved for 28 hours.")
  expect tab.has_text(css(".attention"), "5 May: hardly moved for 32 hours.")
  expect lines_by_mark(tab) == ["Stillness: 2 3 4 6 7 8 9 12 13 14 15 16 18 19 20"]
}

test "a spell lasts through silences, which are still marked" {
  tab = open_with(lying(5, 48, []))
  expect listed(tab).filter(it => it.starts_with("Still")) == ["Stillness at lines 2 to 6"]
  expect tab.has_text(css(".attention"), "4 May: hardly moved for 8 days.")
  expect tab.texts(css(".caption .title")) == ["Silent for 48 hours", "Still for 8 days"]
  expect lines_by_mark(tab) == ["Long silence: 3 4 5 6", "Stillness: 2 3 4 5 6"]
}

// The last three fixes lie still for a day, 197 km from the one before.
const carried_off = """
  time,lat,lon
  2026-05-04 00:00,61.4000,11.0000
  2026-05-04 04:00,61.4050,11.0100
  2026-05-04 08:00,61.4100,11.0000
  2026-05-04 12:00,61.4150,11.0100
  2026-05-04 16:00,61.4200,11.0000
  2026-05-04 20:00,61.4250,11.0100
  2026-05-05 08:00,63.2000,11.0000
  2026-05-05 20:00,63.2001,11.0000
  2026-05-06 08:00,63.2000,11.0001
  """

test "a collar that was carried off is flagged as still, and isn't offered for excluding" {
  tab = open_with(carried_off)
  expect lines_by_mark(tab) == ["Fast step: 8", "Stillness: 8 9 10"]
  expect listed(tab) == ["Fast step at line 8", "Stillness at lines 8 to 10"]
  expect tab.has_text(css(".attention"), "5 May: hardly moved for 24 hours.")
  expect tab.texts(css("h1")) == ["This range covers 54.3 km²"]
  expect tab.count(css(".ranking button")) == 0
}

test "it's a leap if it lay there for less than the hours of stillness" {
  (last_time, hours) = each(("06 07:59", "24"), ("06 08:00", "25"))
  tab = open_with(carried_off.replace("06 08:00", last_time))
  tab.type("Hours of stillness", hours)
  tab.press("enter")
  expect lines_by_mark(tab) == ["Impossible leap: 8 9 10"]
}

test "a collar that was carried off and brought back has a fast step each way" {
  tab = open_with(
    "{carried_off}\n2026-05-06 20:00,61.4300,11.0000\n2026-05-07 00:00,61.4350,11.0100"
  )
  expect lines_by_mark(tab) == ["Fast step: 8 11", "Stillness: 8 9 10"]
}
