import test_tabs { BrowserTab, css, open_tab }
import ./steps {
  change_to, left_out, limit_dop, marks, open_with, open_with_dop_limit, outcomes, start_at, tally,
}

with test_tabs

// Line 7 is a leap, and line 10 is unreadable.
const download = """
  time,lat,lon,HDOP
  2026-05-02 00:00,61.4000,11.0000,1.2
  2026-05-02 04:00,61.4200,11.0000,5.0
  2026-05-02 08:00,61.4800,11.0200,9.5
  2026-05-02 12:00,61.4200,11.0400,
  2026-05-02 16:00,61.4150,11.0400,2.0
  2026-05-02 20:00,61.4100,11.4000,14.0
  2026-05-03 00:00,61.4000,11.0400,n/a
  2026-05-03 04:00,61.3900,11.0200,1.8
  2026-05-03 08:00,,,25.0
  2026-05-03 12:00,61.4100,11.0200,7.1
  """

fn ranked(tab: BrowserTab) -> List<Text> { tab.texts(css(".ranking .subject > span, .added")) }

fn expect_limit_of_five(tab: BrowserTab) {
  expect tab.texts(css("h1")) == ["3 doubtful fixes stretch this range from 5.9 to 107.7 km²"]
  expect ranked(tab) == [
    "Impossible leap on line 7", "+31.3 km²", "High DOP on line 4", "+7.1 km²",
    "High DOP on line 11", "adds nothing",
  ]
  expect tab.texts(css("tbody .finding")) == [
    "High DOP: the collar reported 9.5.",
    "Impossible leap: 19.2 km off the track, at 4.8 km/h.",
    "High DOP: the collar reported 7.1.",
  ]
  expect tally(tab) == "9 kept, 0 excluded, 1 unreadable"
}

test "fixes over the limit are ranked, drawn and counted, and the leap keeps its own mark" {
  tab = open_with(download)
  expect tab.value("Highest DOP") == "" and tab.is_visible("in the column “HDOP”")
  expect marks(tab) == ["7 Impossible leap"]
  expect tab.texts(css("h1")) == ["1 doubtful fix stretches this range from 13.0 to 107.7 km²"]

  limit_dop(tab, "5")
  expect_limit_of_five(tab)
  expect marks(tab) == ["4 High DOP", "7 Impossible leap", "11 High DOP"]
  expect left_out(tab) == ["10 No position was recorded."]
  expect tab.count(css(".pin")) == 3 and tab.count(css(".spared")) == 0
  expect tab.texts(css(".accented .title")) == ["A leap of 19.2 km", "A DOP of 9.5", "A DOP of 7.1"]
}

test "a DOP that's exactly on the limit isn't over it" {
  tab = open_with_dop_limit(download, limit: each("4.9", " 4,9 "))
  expect marks(tab) == ["3 High DOP", "4 High DOP", "7 Impossible leap", "11 High DOP"]
  expect ranked(tab)[2..6] == ["High DOP on line 4", "+8.3 km²", "High DOP on line 3", "+2.4 km²"]
  limit_dop(tab, "7.1")
  expect marks(tab) == ["4 High DOP", "7 Impossible leap"]
  limit_dop(tab, "9.5")
  expect marks(tab) == ["7 Impossible leap"]
}

test "her decisions and their reasons outlast the limit" {
  tab = open_with_dop_limit(download)
  tab.click(css(".ranking [aria-label='Keep line 4']"))
  tab.click("Exclude 2 undecided")
  expect tab.texts(css("h1")) == ["This range covers 13.0 km², down from 107.7 as pasted"]
  reasons = left_out(tab)
  expect reasons == [
    "7 Impossible leap: 19.2 km off the track, at 4.8 km/h.",
    "10 No position was recorded.",
    "11 High DOP: the collar reported 7.1.",
  ]

  limit_dop(tab, "")
  expect marks(tab) == ["7 Impossible leap"]
  expect outcomes(tab)[2] == ["4", "kept", "", "Checked and kept."]
  expect left_out(tab) == reasons
}

test "a fix outside the deployment isn't marked for its DOP" {
  tab = open_with_dop_limit(download)
  start_at(tab, "2026-05-02 12:00")
  expect left_out(tab)[..3] == [2, 3, 4].map(line => "{line} Before the deployment.")
  expect marks(tab) == ["7 Impossible leap", "11 High DOP"]
  expect tab.texts(css("h1")) == ["2 doubtful fixes stretch this range from 1.2 to 33.7 km²"]
  expect ranked(tab)[2..] == ["High DOP on line 11", "+1.2 km²"]
}

test "the limit follows the column into new text, and waits while there is none" {
  tab = open_with_dop_limit(download)
  change_to(tab, download.replace(",", ";").replace(".", ",").replace("HDOP", "gps:hdop"))
  expect tab.is_visible("in the column “gps:hdop”")
  expect_limit_of_five(tab)

  change_to(tab, download.replace("HDOP", "quality"))
  expect tab.has_text(css(".dop"), "There’s no DOP column") and tab.count(css(".dop input")) == 0
  expect marks(tab) == ["7 Impossible leap"]

  change_to(tab, download)
  expect tab.value("Highest DOP") == "5"
  expect_limit_of_five(tab)
}

test "what isn't a number above 0 is refused, and the limit is saved as it was" {
  tab = open_with_dop_limit(download)
  for entry in ["0", "-1", "high", "inf"] {
    limit_dop(tab, entry)
    expect tab.has_text(css(".dop [role='alert']"), "“{entry}” isn’t a number above 0.")
    expect tab.value("Highest DOP") == "5"
    expect_limit_of_five(tab)
  }

  tab.reload()
  expect tab.value("Highest DOP") == "5"
  expect_limit_of_five(tab)
}

test "she's told of a leap's neighbor that's over the limit, but isn't doubted" {
  tab = open_with_dop_limit(download, limit: "1.9")
  expect marks(tab) == ["3 High DOP", "4 High DOP", "7 Impossible leap", "11 High DOP"]
  tab.click(css("summary", text: "1 fix is over the limit, but not doubted"))
  expect tab.texts(css(".spared .lines")) == ["Line 6"]
}

test "a leap's neighbors are spared though one of them is repeated, and its repeat isn't" {
  tab = open_with_dop_limit("""
    time,lat,lon,HDOP
    2026-05-02 00:00,61.4000,11.0000,1.2
    2026-05-02 04:00,61.4200,11.0000,7.0
    2026-05-02 08:00,61.4100,11.4000,1.0
    2026-05-02 12:00,61.4200,11.0400,8.0
    2026-05-02 16:00,61.4000,11.0400,1.1
    2026-05-02 04:00,61.4200,11.0000,7.0
    """)
  expect marks(tab) == ["4 Impossible leap", "7 Repeated time"]
  tab.click(css("summary", text: "2 fixes are over the limit, but not doubted"))
  expect tab.texts(css(".spared .lines")) == ["Lines 3, 5"]
  tab.click("Exclude 2 undecided")
  expect tab.texts(css("h1")) == ["This range covers 4.7 km², down from 26.0 as pasted"]
}

test "a den with high DOPs stays flagged, and survives excluding every doubt" {
  tab = open_with("""
    time,lat,lon,DOP
    2026-05-02 00:00,61.4000,11.0,9
    2026-05-02 12:00,61.4001,11.0,9
    2026-05-03 00:00,61.4002,11.0,9
    2026-05-03 12:00,61.4500,11.0,9
    """)
  limit_dop(tab, "5")
  tab.click("Exclude 1 undecided")
  expect marks(tab) == ["2 Stillness", "3 Stillness", "4 Stillness", "5 High DOP"]
  expect tally(tab) == "3 kept, 1 excluded, 0 unreadable"
  tab.click(css("summary", text: "3 fixes are over the limit, but not doubted"))
  expect tab.texts(css(".spared .lines")) == ["Lines 2, 3, 4"]
}

test "two tabs add to each other's limits and decisions, and a new limit clears a refusal" {
  (first, second) = (open_with_dop_limit(download, limit: "high"), open_tab("/"))
  limit_dop(second, "5")
  expect first.count(css(".dop [role='alert']")) == 0
  first.click(css(".ranking [aria-label='Exclude line 4']"))
  first.type("Top speed slider", "13")
  limit_dop(second, "9")
  for tab in [first, second] {
    expect marks(tab) == ["4 High DOP", "7 High DOP"]
    expect tally(tab) == "8 kept, 1 excluded, 1 unreadable"
  }
}
