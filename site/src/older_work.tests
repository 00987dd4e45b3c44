import json
import test_tabs { BrowserTab, css, open_blank_tab }
import ./reading/cells { Separator }
import ./session { Source }
import ./views/steps { bounds, copy_text, five_under, left_out, limit_dop, open_with, tally }

// Splitting at spaces counted a column for each word of a heading, and only one for a date and its
// time of day. So the saved columns can be off either way.
test "however spaces had miscounted the saved columns, they are mended" {
  (heading, latitude) = each(
    ("", 1),
    ("UTC_Date,UTC_Time,lat,lon,DOP,volts\n", 2),
    ("UTC Date,UTC_Time,lat,lon,DOP,volts\n", 3),
    ("UTC Date,UTC Time,lat,lon,DOP,volts\n", 4),
    ("date,time,lat,lon,DOP,volts\n", 1),
  )
  var rows: List<Text> = [
    "2026-05-04,00:00,61.420,11.050,1.2,3.612", "2026-05-04,02:00,61.430,11.070,1.4,3.611",
  ]
  rows.insert(each(0, 2), "2026-05-04,01:00,{each(",", ",11.060")},25.0,3.612")
  text = (heading + rows.join("\n")).replace(",", "\t")
  heading_line = if heading.is_empty() { none } else { 1 }
  saved = Layout { separator: :spaces, heading_line, latitude, longitude: latitude + 1 }
  expect with_true_separator(text, saved) == guess_layout(text)
}

test "a saved position that moves to other columns keeps the order that she gave it" {
  text = "Lynx 1\t2026-05-04 00:00\t11.050\t61.420\t1.2"
  (latitude, longitude) = each((3, 4), (4, 3))
  expect with_true_separator(text, Layout { separator: :spaces, time: 2, latitude, longitude })
    == Layout { separator: :tab, time: 1, latitude: latitude - 1, longitude: longitude - 1 }
}

test "a saved layout with the right separator is left as she corrected it" {
  (separator, mark) = each((Separator.spaces, " "), (Separator.tab, "\t"))
  saved = Layout { separator, latitude: 3, longitude: 1, date_order: :month_first }
  expect with_true_separator("3/4/2026 8:00,1.5,2.5,3".replace(",", mark), saved) == saved
}

test "saved columns stay as they are if just some rows had a letter glued on" {
  text = """
    time HDOP mortality lat lon volts
    2026-05-02 00:00 1.2 N 61.400 11.000 3.612
    2026-05-02 04:00 1.2 Y 61.420 11.000 3.612
    """
  saved = Layout { separator: :spaces, heading_line: 1, latitude: 3, longitude: 4 }
  expect with_unglued_columns(text, saved) == saved
}

test "a saved finding loses its twin's line, and nothing else changes" {
  (cited, lasting) = each(
    ("same time and place as line 7.", "same time and place as another fix."),
    ("same time as line 15, but 2.8 km away.", "same time as another fix, but 2.8 km away."),
    ("the collar reported 9.5.", "the collar reported 9.5."),
    ("", ""),
  )
  [saved, repaired] = [cited, lasting].map(finding => {
    var decisions = Decisions {}
    decisions.decide(3, :exclude, finding)
    decisions.explain(3, "The same as line 2")
    decisions
  }) else panic("there are two")

  expect repaired_decisions(saved) == repaired
}

// Opens the page on work as an older version saved it. Her reason for each line is "In the lake".
fn open_older_work(text: Str, layout: Layout, excluded: [Int] = [3]) -> BrowserTab {
  source = json.encode(Source { text, layout })
  decision = `{"verdict":"exclude","finding":"","reason":"In the lake"}`
  by_line = excluded.map(line => "[{line},{decision}]").join(",")
  tab = open_blank_tab()
  tab.store(:local, "source", `{"id":"saved","source":SOURCE}`.replace("SOURCE", source))
  tab.store(
    :local,
    "decisions",
    `{"source_id":"saved","decisions":{"by_line":[LINES]}}`.replace("LINES", by_line),
  )
  tab.visit("/")
  tab
}

test "work that was saved before there were deployments opens with none" with test_tabs {
  tab = open_blank_tab()
  tab.store(
    :local,
    "decisions",
    `{"source_id":"sample","decisions":{"by_line":[[74,{"verdict":"exclude","finding":"","reason":"In the lake"}]]}}`,
  )
  tab.visit("/")
  expect bounds(tab) == ["", ""]
  expect tab.value("Reason for line 74") == "In the lake"
}

test "a reason that was saved with its twin's line cites none, and isn't shown beside its mark"
    with test_tabs {
  tab = open_blank_tab()
  tab.store(
    :local,
    "decisions",
    `{"source_id":"sample","decisions":{"by_line":[[16,{"verdict":"exclude","finding":"Repeated time: same time as line 15, but 2.8 km away.","reason":""}]]}}`,
  )
  tab.visit("/")
  expect left_out(tab)[0] == "16 Repeated time: same time as another fix, but 2.8 km away."
  expect tab.texts(css("tbody tr:nth-child(15) small"))
    == ["Repeated time: same time as line 15, but 2.8 km away."]
}

test "limits that were saved before there was a highest DOP open with none" with test_tabs {
  tab = open_with("time,lat,lon,DOP\n2026-03-04 01:00,61.5,10.5,99")
  tab.store(
    :local,
    "limits",
    `{"top_speed":8.0,"silence_hours":36,"still_meters":100,"still_hours":24}`,
  )
  tab.reload()
  expect tab.value("Top speed in km/h") == "8" and tab.value("Highest DOP") == ""
  expect tab.count(css(".ranking li")) == 0
}

test "saved text with tabs is read by its tabs, and keeps her decisions" with test_tabs {
  text = """
    time,lat,lon,sats,temp
    2026-05-04 00:00,61.420,11.050,7,4
    2026-05-04 02:00,,,0,3
    2026-05-04 04:00,61.430,11.070,6,5
    """
  saved = Layout { separator: :spaces, heading_line: 1 }
  tab = open_older_work(text.replace(",", "\t"), saved, excluded: [2, 3])
  expect tally(tab) == "1 kept, 1 excluded, 1 unreadable"
  expect copy_text(tab).contains("02:00\t\t\t0\t3\t3\tunreadable")
  tab.click("Change data")
  expect tab.has_text(css(".preview"), "at 61.42000° N, 11.05000° E.")
}

test "saved text with tabs keeps the columns and the order of dates that she chose" with test_tabs {
  text = "3/4/2026 7:00,,,0,3\n3/4/2026 8:00,-10.5,61.5,7,4"
  saved = Layout { separator: :spaces, latitude: 2, longitude: 1, date_order: :month_first }
  tab = open_older_work(text.replace(",", "\t"), saved, excluded: [2, 3])
  tab.click("Change data")
  expect tab.texts(css(".preview")) == [
    "1 of 2 rows can be read. The earliest is 4 Mar 2026, 08:00 UTC, at 61.50000° N, 10.50000° W.",
  ]
}

test "saved text whose lines mix tabs and spaces still opens, and is split at its tabs"
    with test_tabs {
  text = "2026-05-04 00:00\t61.420 11.050\n".repeat(3)
  tab = open_older_work(text, Layout { separator: :spaces }, excluded: [2, 3])
  expect tally(tab) == "0 kept, 0 excluded, 3 unreadable"
}

test "a heading that was missed in saved text is found, and her decisions stay" with test_tabs {
  tab = open_older_work(five_under("Zeit,Breite (WGS84),Länge (WGS84),HDOP"), Layout {})
  expect tally(tab) == "4 kept, 1 excluded, 0 unreadable"
  expect tab.has_text(css("tbody tr:nth-child(2)"), "In the lake")
  limit_dop(tab, "5")
  expect tab.is_visible("High DOP: the collar reported 9.5.")
}

test "saved columns that were counted with letters glued on are still hers, and so are her decisions"
    with test_tabs {
  set_time_limit(120s)
  (heading, other) = each(("", "N"), ("", "0:45"), ("time HDOP mortality volts lat lon", "N"))
  rows = [
    "2026-05-02 00:00 1.2 {other} 3.6 61.4000 S 11.0000 W",
    "2026-05-02 04:00 2.0 {other} 3.6 61.4200 S 11.0000 W",
  ]
  heading_line = if heading.is_empty() { none } else { 1 }
  saved = Layout { separator: :spaces, heading_line, latitude: 3, longitude: 4 }
  tab = open_older_work("{heading}\n{rows.join("\n")}", saved)

  // The second time, the columns have been saved as they're counted now.
  for _ in 0..2 {
    expect tally(tab) == "1 kept, 1 excluded, 0 unreadable"
    expect tab.has_text(css("tbody tr:nth-child(2)"), "In the lake")
    tab.click("Change data")
    expect tab.has_text(css(".preview"), "at 61.40000° S, 11.00000° W.")
    tab.click("Check this track")
    tab.reload()
  }
}

test "saved text with two different headings still opens, but can't be checked again"
    with test_tabs {
  text = "{five_under("time,lat,lon,HDOP")}\ntime,lat,lon,temp\n2026-05-02 20:00,61.41,11.03,12"
  tab = open_older_work(text, Layout { heading_line: 1 })
  expect tally(tab) == "5 kept, 1 excluded, 1 unreadable"
  tab.click("Change data")
  expect tab.is_disabled("Check this track")
}
