import test_tabs { BrowserTab, css, open_blank_tab, open_tab }
import ./views/steps { bounds, change_to, copy_text, deploy, end_at, five_under, left_out, limit_dop, open_with, season, square, start_at, tally }

with test_tabs

test "the text, the limits and the decisions survive a reload" {
  tab = open_with(square)
  tab.click("Exclude 1 undecided")
  tab.type("Reason for line 4", "In the lake")
  tab.type("Top speed slider", "13")
  tab.reload()
  expect tab.texts(css("h1")) == ["This range covers 4.9 km², down from 29.7 as pasted"]
  expect tab.value("Reason for line 4") == "In the lake"
  expect tab.value("Top speed in km/h") == "8"
}

test "two tabs add to each other's decisions" {
  (first, second) = (open_tab("/"), open_tab("/"))
  first.click("Keep line 74")
  second.click("Exclude line 28")
  first.click("Exclude 3 undecided")
  expect second.texts(css("h1")) == ["This range covers 119.4 km², down from 246.4 as pasted"]
}

test "with no room to save, she's told, and can go on working" {
  set_time_limit(120s)
  tab = open_tab("/")
  tab.set_storage_full(true)
  tab.click("Paste your data")
  tab.type("Pasted text", square)
  tab.click("Check this track")
  tab.click("Exclude 1 undecided")
  expect tab.has_text(css("h1"), "covers 4.9 km²")
  expect tab.has_text(css(".headline"), "couldn’t save your work")
}

test "decisions about text that wasn't saved aren't applied to the text that was" {
  tab = open_with(square)
  tab.click("Exclude 1 undecided")
  tab.store(:local, "source", none)
  tab.reload()
  expect tab.attribute(css(".excluded-dots.hollow"), "d") == ""
}

test "a download that's too long to save doesn't cost her the decisions that were saved" {
  tab = open_with(square)
  tab.click("Exclude 1 undecided")
  tab.set_storage_full(true)
  change_to(tab, "{square}\n2026-03-04 06:00,0.01,30.01,")

  // There was no room for the text, but there is for the decisions.
  tab.set_storage_full(false)
  tab.click("Exclude line 8")
  expect tally(tab) == "4 kept, 2 excluded, 1 unreadable"
  tab.reload()
  expect tally(tab) == "4 kept, 1 excluded, 1 unreadable"
}

test "whichever saves fail, another tab finds all that was there at the last one with no warning" {
  set_time_limit(120s)
  tab = open_with(square)
  var text: Text = square, saved = List<Text>()
  for step in 0..5 {
    tab.set_storage_full(step > 0 and each(false, true))
    if step % 2 == 0 {
      tab.click(css("tbody tr:nth-child({step + 1}) [aria-label^='Exclude']"))
    } else {
      text = text.replace("note\n", "note\nno fix\n")
      change_to(tab, text)
    }

    if not tab.has_text(css(".headline"), "couldn’t save") { saved = tab.texts(css("tbody tr")) }
  }

  expect tally(tab) == "2 kept, 3 excluded, 3 unreadable"
  expect open_tab("/").texts(css("tbody tr")) == saved
}

test "two tabs add to each other's bounds and decisions" {
  (first, second) = (open_with(season), open_tab("/"))
  start_at(first, "2026-05-02 16:00")
  second.click("Exclude 1 undecided")
  end_at(first, "2026-05-03")
  second.click("Exclude line 12")
  for tab in [first, second] {
    expect bounds(tab) == ["2026-05-02 16:00", "2026-05-03"]
    expect tally(tab) == "5 kept, 7 excluded, 1 unreadable"
  }
}

test "the deployment of text that wasn't saved isn't applied to the text that was" {
  tab = open_with(season)
  deploy(tab)
  tab.set_storage_full(true)
  change_to(tab, square)
  tab.click("Drop and continue")
  tab.set_storage_full(false)
  start_at(tab, "2026-03-04 02:00")
  expect tally(tab) == "4 kept, 1 excluded, 1 unreadable"
  tab.reload()
  expect bounds(tab) == ["2026-05-02 16:00", "2026-05-03"]
  expect tally(tab) == "7 kept, 5 excluded, 1 unreadable"
}

test "if new text was saved and nothing else was, the old deployment isn't applied to it" {
  tab = open_with(season)
  deploy(tab)
  earlier = tab.stored(:local, "decisions")
  change_to(tab, square)
  tab.click("Drop and continue")
  tab.store(:local, "decisions", earlier)
  tab.reload()
  expect bounds(tab) == ["", ""]
  tab.click("Exclude 1 undecided")
  expect tally(tab) == "4 kept, 1 excluded, 1 unreadable"
}

test "work that was saved before there were deployments opens with none" {
  tab = open_blank_tab()
  tab.store(
    :local,
    "decisions",
    `{"source_id":"sample","decisions":{"by_line":[[74,{"verdict":"exclude","finding":"","reason":"In the lake"}]]}}`,
  )
  tab.visit("/")
  expect bounds(tab) == ["", ""]
  expect tab.value("Reason for line 74") == "In the lake"
}

test "a reason that was saved with its twin's line cites none, and isn't shown beside its mark" {
  tab = open_blank_tab()
  tab.store(
    :local,
    "decisions",
    `{"source_id":"sample","decisions":{"by_line":[[16,{"verdict":"exclude","finding":"Repeated time: same time as line 15, but 2.8 km away.","reason":""}]]}}`,
  )
  tab.visit("/")
  expect left_out(tab)[0] == "16 Repeated time: same time as another fix, but 2.8 km away."
  expect tab.texts(css("tbody tr:nth-child(15) small"))
    == ["Repeated time: same time as line 15, but 2.8 km away."]
}

test "limits that were saved before there was a highest DOP open with none" {
  tab = open_with("time,lat,lon,DOP\n2026-03-04 01:00,61.5,10.5,99")
  tab.store(
    :local,
    "limits",
    `{"top_speed":8.0,"silence_hours":36,"still_meters":100,"still_hours":24}`,
  )
  tab.reload()
  expect tab.value("Top speed in km/h") == "8" and tab.value("Highest DOP") == ""
  expect tab.count(css(".ranking li")) == 0
}

// Layouts that are in people's browsers may split text at spaces though it has tabs.
fn open_saved(text: Str, layout: Layout) -> BrowserTab {
  tab = open_blank_tab()
  spaced = Source { text: text.replace(",", "\t"), layout: Layout { ..layout, separator: :spaces } }
  tab.store(:local, "source", json.encode(SavedSource { id: "saved", source: spaced }))
  var decisions = Decisions {}
  for line in [2, 3] { decisions.decide(line, :exclude, "") }
  tab.store(:local, "decisions", json.encode(SavedDecisions { source_id: "saved", decisions }))
  tab.visit("/")
  tab
}

test "saved text with tabs is read by its tabs, and keeps her decisions" {
  text = """
    time,lat,lon,sats,temp
    2026-05-04 00:00,61.420,11.050,7,4
    2026-05-04 02:00,,,0,3
    2026-05-04 04:00,61.430,11.070,6,5
    """
  tab = open_saved(text, Layout { heading_line: 1 })
  expect tally(tab) == "1 kept, 1 excluded, 1 unreadable"
  expect copy_text(tab).contains("02:00\t\t\t0\t3\t3\tunreadable")
  tab.click("Change data")
  expect tab.has_text(css(".preview"), "at 61.42000° N, 11.05000° E.")
}

test "saved text with tabs keeps the columns and the order of dates that she chose" {
  text = "3/4/2026 7:00,,,0,3\n3/4/2026 8:00,-10.5,61.5,7,4"
  tab = open_saved(text, Layout { latitude: 2, longitude: 1, date_order: :month_first })
  tab.click("Change data")
  expect tab.texts(css(".preview")) == [
    "1 of 2 rows can be read. The earliest is 4 Mar 2026, 08:00 UTC, at 61.50000° N, 10.50000° W.",
  ]
}

test "saved text whose lines mix tabs and spaces still opens, and is split at its tabs" {
  tab = open_saved("2026-05-04 00:00,61.420 11.050\n".repeat(3), Layout {})
  expect tally(tab) == "0 kept, 0 excluded, 3 unreadable"
}

// The work is saved as an older version of the page wrote it, with line 3 excluded.
fn open_older(text: Str, layout: Layout) -> BrowserTab {
  tab = open_blank_tab()
  tab.store(
    :local,
    "source",
    "\{\"id\":\"saved\",\"source\":{json.encode(Source { text, layout })}}",
  )
  tab.store(
    :local,
    "decisions",
    `{"source_id":"saved","decisions":{"by_line":[[3,{"verdict":"exclude","finding":"","reason":"In the lake"}]]}}`,
  )
  tab.visit("/")
  tab
}

test "a heading that was missed in saved text is found, and her decisions stay" {
  tab = open_older(five_under("Zeit,Breite (WGS84),Länge (WGS84),HDOP"), Layout {})
  expect tally(tab) == "4 kept, 1 excluded, 0 unreadable"
  expect tab.has_text(css("tbody tr:nth-child(2)"), "In the lake")
  limit_dop(tab, "5")
  expect tab.is_visible("High DOP: the collar reported 9.5.")
}

test "saved columns that were counted with letters glued on are still hers, and so are her decisions" {
  set_time_limit(120s)
  (heading, other) = each(("", "N"), ("", "0:45"), ("time HDOP mortality volts lat lon", "N"))
  rows = [
    "2026-05-02 00:00 1.2 {other} 3.6 61.4000 S 11.0000 W",
    "2026-05-02 04:00 2.0 {other} 3.6 61.4200 S 11.0000 W",
  ]
  heading_line = if heading.is_empty() { none } else { 1 }
  saved = Layout { separator: :spaces, heading_line, latitude: 3, longitude: 4 }
  tab = open_older("{heading}\n{rows.join("\n")}", saved)

  // The second time, the columns have been saved as they're counted now.
  for _ in 0..2 {
    expect tally(tab) == "1 kept, 1 excluded, 0 unreadable"
    expect tab.has_text(css("tbody tr:nth-child(2)"), "In the lake")
    tab.click("Change data")
    expect tab.has_text(css(".preview"), "at 61.40000° S, 11.00000° W.")
    tab.click("Check this track")
    tab.reload()
  }
}

test "saved text with two different headings still opens, but can't be checked again" {
  text = "{five_under("time,lat,lon,HDOP")}\ntime,lat,lon,temp\n2026-05-02 20:00,61.41,11.03,12"
  tab = open_older(text, Layout { heading_line: 1 })
  expect tally(tab) == "5 kept, 1 excluded, 1 unreadable"
  tab.click("Change data")
  expect tab.is_disabled("Check this track")
}
