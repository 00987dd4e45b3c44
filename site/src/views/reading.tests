// What the page makes of pasted text, from its marks to its copy. Her corrections to the columns
// are tested in columns.tests, and the rules by themselves in ../reading.
import csv
import test_tabs { BrowserTab, css, role }
import ./steps {
  change_to, choose_line, copy_text, expect_usual_answer, five_fixes, five_under, open_paste_box,
  open_with, open_with_dop_limit, tally,
}

with test_tabs

// The heading: which line is taken for it, and what follows from that.

test "a heading in her own words has its DOP column, and is copied out" {
  set_time_limit(120s)
  (heading, gap, ending) = each(
    ("Zeit,Breite (WGS84),Länge (WGS84),HDOP", ",", ""),
    ("time,GPSLat,GPSLon,HDOP,Act1", ",", ",3"),
    ("Zeit;Breite;Länge;HDOP", ";", ";"),
    ("time,lat,lon,HDOP\u{a0}", ",", ""),
  )
  tab = open_with_dop_limit(five_under(heading, gap, ending))
  expect_usual_answer(tab)
  expect tab.is_visible("in the column “HDOP”")
  expect copy_text(tab, part: "Kept only").lines()[0].starts_with("{heading}{gap}")
}

test "a title above the heading is the only unreadable row" {
  tab = open_with_dop_limit(five_under("Luchs Nora\nZeit;Breite;Länge;HDOP", ";"))
  expect_usual_answer(tab, line: 5, unreadable: 1)
  expect tab.has_text(css("tbody tr:first-child"), "Luchs Nora")
}

test "a title isn't a heading" {
  tab = open_with_dop_limit(five_fixes)
  change_to(tab, five_under("Luchs Nora", ";"))
  expect tally(tab) == "5 kept, 0 excluded, 1 unreadable"
  expect tab.has_text(css(".dop"), "There’s no DOP column")
}

// Joined downloads: text that has one after another.

const later_fix = "2026-05-02 20:00,61.4100,11.0300"

fn refusal(tab: BrowserTab) -> List<Text> { tab.texts(css("dialog .clash")) }

fn refusal_of(first: Int, second: Int) -> List<Text> {
  [
    "Lines {first} and {second} are different headings, so these downloads can’t be checked as one. "
      + "Check each by itself, or give them the same columns under one heading. "
      + "If either line is only a note, delete it.",
  ]
}

test "a second download with other columns is refused, and her earlier work is as it was" {
  set_time_limit(120s)
  (more, heading, ending) = each(
    (0, "time,lat,lon,temp,HDOP", "12.0,1.1"),
    (0, "time,lon,lat,HDOP", "1.1"),
    (500, "time,lat,lon,temp,HDOP", "12.0,1.1"),
  )
  tab = open_with_dop_limit(five_fixes)
  tab.click("Change data")
  tab.click("Clear")
  fixes = "{later_fix},1.1\n".repeat(more)
  tab.paste("Pasted text", "{five_fixes}\n{fixes}{heading}\n{later_fix},{ending}")
  expect tab.is_disabled("Check this track")
  expect refusal(tab) == refusal_of(1, 7 + more)
  tab.click("Cancel")
  expect_usual_answer(tab)
}

test "a repeat of the same heading is an unreadable row" {
  heading = each("time,lat,lon,HDOP", " Time, LAT,lon ,hdop\u{a0}")
  tab = open_with_dop_limit("{five_fixes}\n{heading}\n{later_fix},1.1")
  expect tab.texts(css("h1")) == ["1 doubtful fix stretches this range from 4.7 to 11.8 km²"]
  expect tab.texts(css(".ranking .subject > span")) == ["High DOP on line 4"]
  expect tab.has_text(css("tbody tr:nth-child(6)"), "No readable date and time.")
}

test "the refusal stands whichever columns she chooses, and goes when the headings agree" {
  set_time_limit(120s)
  text = "{five_under("Zeit,Breite,Länge,HDOP")}\nZeit,Länge,Breite,HDOP\n{later_fix},1.1"
  tab = open_paste_box(text)
  tab.type(role(:field, "Longitude"), "HDOP")
  expect tab.is_disabled("Check this track") and refusal(tab) == refusal_of(1, 7)
  tab.type("Pasted text", text.replace("Länge,Breite", "Breite,Länge"))
  expect not tab.is_disabled("Check this track") and refusal(tab).is_empty()
}

// Tabs: cells from a spreadsheet have them in between, and many of those cells are empty.

// Each → stands for a tab.
fn tabbed(text: Str) -> Text { text.replace("→", "\t") }

fn arrowed_lines(text: Str) -> List<Text> { text.lines().map(line => line.replace("\t", "→")) }

const failed_fix = "2026-05-04 04:00→→→0→3"

// The corners of 1.2 km², with `middle` at line 4.
fn corners(middle: Str) -> Text {
  tabbed("""
    time→lat→lon→sats→temp
    2026-05-04 00:00→61.420→11.050→7→4
    2026-05-04 02:00→61.430→11.050→8→3
    {middle}
    2026-05-04 06:00→61.430→11.070→6→5
    2026-05-04 08:00→61.420→11.070→9→8
    """)
}

test "a failed fix is unreadable, and is copied out with its cells still empty" {
  tab = open_with(corners(failed_fix))
  expect tab.texts(css("h1")) == ["This range covers 1.2 km²"]
  tab.click("Change data")
  expect tab.has_text(css(".preview"), "4 of 5 rows can be read.")
  tab.click("Cancel")
  expect arrowed_lines(copy_text(tab)) == [
    "time→lat→lon→sats→temp→source_line→status→marks→reason",
    "2026-05-04 00:00→61.420→11.050→7→4→2→kept→→",
    "2026-05-04 02:00→61.430→11.050→8→3→3→kept→→",
    "2026-05-04 04:00→→→0→3→4→unreadable→→No position was recorded.",
    "2026-05-04 06:00→61.430→11.070→6→5→5→kept→→",
    "2026-05-04 08:00→61.420→11.070→9→8→6→kept→→",
  ]
}

test "one empty cell doesn't shift the cells after it" {
  tab = open_with(corners("2026-05-04 04:00→61.430→→2→3").replace("\t8\t3", "\t\t3"))
  expect tab.texts(css("h1")) == ["This range covers 1.2 km²"]
  expect arrowed_lines(copy_text(tab))[2..4] == [
    "2026-05-04 02:00→61.430→11.050→→3→3→kept→→",
    "2026-05-04 04:00→61.430→→2→3→4→unreadable→→Longitude is not a number from -180 to 180.",
  ]
}

test "a run of failed fixes puts no blame on the sound ones" {
  failed = ["03:00", "03:30", "04:00", "04:30"].map(clock => "2026-05-04 {clock}→→→0→3")
  tab = open_with(corners(failed.join("\n")))
  expect tab.texts(css("h1")) == ["This range covers 1.2 km²"]
  lines = arrowed_lines(copy_text(tab))
  for line in [2, 3, 8, 9] { expect lines[line - 1].ends_with("→{line}→kept→→") }
  for line in 4..=7 {
    expect lines[line - 1] == "{failed[line - 4]}→{line}→unreadable→→No position was recorded."
  }
}

test "a date and its time of day stay in their own columns" {
  tab = open_with(tabbed("""
    UTC_Date→UTC_Time→Latitude→Longitude→DOP→Main_V→Temp
    2026-05-04→00:00:00→61.420→11.050→1.2→3.6→4
    2026-05-04→02:00:00→61.430→11.050→1.4→3.6→3
    2026-05-04→04:00:00→→→25.0→3.6→3
    2026-05-04→06:00:00→61.430→11.070→1.1→3.6→5
    2026-05-04→08:00:00→61.420→11.070→2.0→3.5→8
    """))
  expect tab.texts(css("h1")) == ["This range covers 1.2 km²"]
  expect arrowed_lines(copy_text(tab))[1..] == [
    "2026-05-04→00:00:00→61.420→11.050→1.2→3.6→4→2→kept→→",
    "2026-05-04→02:00:00→61.430→11.050→1.4→3.6→3→3→kept→→",
    "2026-05-04→04:00:00→→→25.0→3.6→3→4→unreadable→→No position was recorded.",
    "2026-05-04→06:00:00→61.430→11.070→1.1→3.6→5→5→kept→→",
    "2026-05-04→08:00:00→61.420→11.070→2.0→3.5→8→6→kept→→",
  ]
}

test "a wild fix beside a failed one is still blamed alone" {
  tab = open_with(corners("{failed_fix}\n2026-05-04 05:00→61.630→11.060→3→4"))
  expect tab.texts(css("h1")) == ["1 doubtful fix stretches this range from 1.2 to 13.0 km²"]
  expect tab.texts(css(".ranking .added")) == ["+11.8 km²"]
  lines = arrowed_lines(copy_text(tab))
  expect lines[3].contains("→4→unreadable→") and lines[4].contains("→5→kept→Impossible leap")
}

test "a row of nothing but empty cells is reported, as it is with commas" {
  tab = open_with(corners("→→→→"))
  expect tally(tab) == "4 kept, 0 excluded, 1 unreadable"
  expect arrowed_lines(copy_text(tab))[3] == "→→→→→4→unreadable→→No readable date and time."
}

// Spaces: an empty cell leaves no trace, and a compass letter or a time of day is either part of
// the cell before it or a cell itself.

test "text with only spaces is still read, and is copied out with commas" {
  tab = open_with(corners("").replace("\n\n", "\n").replace("\t", " "))
  expect tab.texts(css("h1")) == ["This range covers 1.2 km²"]
  expect tally(tab) == "4 kept, 0 excluded, 0 unreadable"
  expect arrowed_lines(copy_text(tab))[1] == "2026-05-04 00:00,61.420,11.050,7,4,2,kept,,"
}

test "a failed fix in text with only spaces gets no position from its other readings" {
  tab = open_with(corners(failed_fix).replace("\t", " "))
  expect tab.texts(css("h1")) == ["This range covers 1.2 km²"]
  expect tally(tab) == "4 kept, 0 excluded, 1 unreadable"
}

test "a letter or a duration after the DOP is a cell of its own" {
  last = each("N", "0:45")
  tab = open_with_dop_limit(five_under("time lat lon HDOP mortality", " ", " {last}"))
  expect_usual_answer(tab)
  kept = copy_text(tab, part: "Kept only")
  expect kept.lines()[0].starts_with("time,lat,lon,HDOP,mortality,")
  expect kept.lines()[3].starts_with("2026-05-02 08:00,61.4800,11.0200,9.5,{last},4,kept,")
}

test "an N just after the longitude is a cell of its own" {
  tab = open_with_dop_limit(
    five_under("time lat lon mortality HDOP", " ")
      .replace("00 1.", "00 N 1.")
      .replace(" 2.0", " N 2.0")
      .replace(" 9.5", " N 9.5")
  )
  expect_usual_answer(tab)
  expect copy_text(tab, part: "Kept only")
    .lines()[3]
    .starts_with("2026-05-02 08:00,61.4800,11.0200,N,9.5,4,kept,")
}

test "the coordinates keep their own letters" {
  tab = open_with_dop_limit("""
    time lat lon HDOP mortality
    2026-05-02 00:00 61.4000 S 11.0000 W 1.2 N
    2026-05-02 04:00 61.4200 S 11.0000 W 2.0 N
    2026-05-02 08:00 61.4800 S 11.0200 W 9.5 N
    2026-05-02 12:00 61.4200 S 11.0400 W 1.4 N
    2026-05-02 16:00 61.4000 S 11.0400 W 1.1 N
    """)
  expect_usual_answer(tab)
  expect copy_text(tab, part: "Kept only")
    .lines()[3]
    .starts_with("2026-05-02 08:00,61.4800 S,11.0200 W,9.5,N,4,kept,")
  tab.click("Change data")
  expect tab.has_text(css(".preview"), "at 61.40000° S, 11.00000° W.")
}

// Single cells: quotation marks, and AM or PM.

// Each note is written just as it is, with no quoting.
fn with_notes(last: Str, mark: csv.Separator) -> Text {
  text = """
    time,lat,lon,note
    2026-05-04 00:00,61.400,11.000,
    2026-05-04 04:00,61.410,11.000,5" of snow
    2026-05-04 08:00,61.400,11.020,{last}
    """
  text.replace(",", "{Char(mark)}")
}

test "a quotation mark inside a note is copied out as it was written, and its fix is kept" {
  mark: csv.Separator = each(',', '\t', ';', '|')
  tab = open_with(with_notes(`the "big" rock`, mark))
  expect csv.rows(copy_text(tab), mark)[1..] == [
    ["2026-05-04 00:00", "61.400", "11.000", "", "2", "kept", "", ""],
    ["2026-05-04 04:00", "61.410", "11.000", `5" of snow`, "3", "kept", "", ""],
    ["2026-05-04 08:00", "61.400", "11.020", `the "big" rock`, "4", "kept", "", ""],
  ]
}

test "a note that opens a quotation and never closes it spoils just its own row" {
  mark: csv.Separator = each(',', '\t', ';', '|')
  tab = open_with(with_notes(`"big rock`, mark))
  expect csv.rows(copy_text(tab), mark)[1..].map(cells => cells[5])
    == ["kept", "kept", "unreadable"]
}

test "AM or PM in a cell of its own belongs to the time before it, and is copied as it was" {
  text = """
    date,time,half,lat,lon
    2026-05-04,12:00,AM,61.400,11.000
    2026-05-04,7:00,AM,61.410,11.000
    2026-05-04,12:00,PM,61.400,11.020
    2026-05-04,7:00,pm,61.410,11.020
    2026-05-04,23:00,PM,61.405,11.010
    """
  tab = open_with(text)
  for i, clock in ["00:00", "07:00", "12:00", "19:00", "23:00"] {
    choose_line(tab, i + 2)
    expect tab.texts(css(".inspector .when")) == ["4 May 2026, {clock}"]
  }

  copied = copy_text(tab)
  for i in 1..=5 {
    expect copied.lines()[i] == "{text.lines()[i]},{i + 1},kept,,"
  }
}
