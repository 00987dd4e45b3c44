// Cells that are pasted from a spreadsheet have tabs between them, and many of them are empty.
import test_tabs { css }
import ./steps { copy_text, open_with, tally }

with test_tabs

// Each → stands for a tab.
fn tabbed(text: Str) -> Text { text.replace("→", "\t") }

fn arrowed_lines(text: Str) -> List<Text> { text.lines().map(line => line.replace("\t", "→")) }

const failed_fix = "2026-05-04 04:00→→→0→3"

// The corners of 1.2 km², with `middle` at line 4.
fn corners(middle: Str) -> Text {
  tabbed("""
    time→lat→lon→sats→temp
    2026-05-04 00:00→61.420→11.050→7→4
    2026-05-04 02:00→61.430→11.050→8→3
    {middle}
    2026-05-04 06:00→61.430→11.070→6→5
    2026-05-04 08:00→61.420→11.070→9→8
    """)
}

test "a failed fix is unreadable, and is copied out with its cells still empty" {
  tab = open_with(corners(failed_fix))
  expect tab.texts(css("h1")) == ["This range covers 1.2 km²"]
  tab.click("Change data")
  expect tab.has_text(css(".preview"), "4 of 5 rows can be read.")
  tab.click("Cancel")
  expect arrowed_lines(copy_text(tab)) == [
    "time→lat→lon→sats→temp→source_line→status→marks→reason",
    "2026-05-04 00:00→61.420→11.050→7→4→2→kept→→",
    "2026-05-04 02:00→61.430→11.050→8→3→3→kept→→",
    "2026-05-04 04:00→→→0→3→4→unreadable→→No position was recorded.",
    "2026-05-04 06:00→61.430→11.070→6→5→5→kept→→",
    "2026-05-04 08:00→61.420→11.070→9→8→6→kept→→",
  ]
}

test "one empty cell doesn't shift the cells after it" {
  tab = open_with(corners("2026-05-04 04:00→61.430→→2→3").replace("\t8\t3", "\t\t3"))
  expect tab.texts(css("h1")) == ["This range covers 1.2 km²"]
  expect arrowed_lines(copy_text(tab))[2..4] == [
    "2026-05-04 02:00→61.430→11.050→→3→3→kept→→",
    "2026-05-04 04:00→61.430→→2→3→4→unreadable→→Longitude is not a number from -180 to 180.",
  ]
}

test "a run of failed fixes puts no blame on the sound ones" {
  failed = ["03:00", "03:30", "04:00", "04:30"].map(clock => "2026-05-04 {clock}→→→0→3")
  tab = open_with(corners(failed.join("\n")))
  expect tab.texts(css("h1")) == ["This range covers 1.2 km²"]
  lines = arrowed_lines(copy_text(tab))
  for line in [2, 3, 8, 9] { expect lines[line - 1].ends_with("→{line}→kept→→") }
  for line in 4..=7 {
    expect lines[line - 1] == "{failed[line - 4]}→{line}→unreadable→→No position was recorded."
  }
}

test "a date and its time of day stay in their own columns" {
  tab = open_with(tabbed("""
    UTC_Date→UTC_Time→Latitude→Longitude→DOP→Main_V→Temp
    2026-05-04→00:00:00→61.420→11.050→1.2→3.6→4
    2026-05-04→02:00:00→61.430→11.050→1.4→3.6→3
    2026-05-04→04:00:00→→→25.0→3.6→3
    2026-05-04→06:00:00→61.430→11.070→1.1→3.6→5
    2026-05-04→08:00:00→61.420→11.070→2.0→3.5→8
    """))
  expect tab.texts(css("h1")) == ["This range covers 1.2 km²"]
  expect arrowed_lines(copy_text(tab))[1..] == [
    "2026-05-04→00:00:00→61.420→11.050→1.2→3.6→4→2→kept→→",
    "2026-05-04→02:00:00→61.430→11.050→1.4→3.6→3→3→kept→→",
    "2026-05-04→04:00:00→→→25.0→3.6→3→4→unreadable→→No position was recorded.",
    "2026-05-04→06:00:00→61.430→11.070→1.1→3.6→5→5→kept→→",
    "2026-05-04→08:00:00→61.420→11.070→2.0→3.5→8→6→kept→→",
  ]
}

test "a wild fix beside a failed one is still blamed alone" {
  tab = open_with(corners("{failed_fix}\n2026-05-04 05:00→61.630→11.060→3→4"))
  expect tab.texts(css("h1")) == ["1 doubtful fix stretches this range from 1.2 to 13.0 km²"]
  expect tab.texts(css(".ranking .added")) == ["+11.8 km²"]
  lines = arrowed_lines(copy_text(tab))
  expect lines[3].contains("→4→unreadable→") and lines[4].contains("→5→kept→Impossible leap")
}

test "a row of nothing but empty cells is reported, as it is with commas" {
  tab = open_with(corners("→→→→"))
  expect tally(tab) == "4 kept, 0 excluded, 1 unreadable"
  expect arrowed_lines(copy_text(tab))[3] == "→→→→→4→unreadable→→No readable date and time."
}

test "text with only spaces is still read, and is copied out with commas" {
  tab = open_with(corners("").replace("\n\n", "\n").replace("\t", " "))
  expect tab.texts(css("h1")) == ["This range covers 1.2 km²"]
  expect tally(tab) == "4 kept, 0 excluded, 0 unreadable"
  expect arrowed_lines(copy_text(tab))[1] == "2026-05-04 00:00,61.420,11.050,7,4,2,kept,,"
}

test "a failed fix in text with only spaces gets no position from its other readings" {
  tab = open_with(corners(failed_fix).replace("\t", " "))
  expect tab.texts(css("h1")) == ["This range covers 1.2 km²"]
  expect tally(tab) == "4 kept, 0 excluded, 1 unreadable"
}
