import test_tabs { css, open_tab }
import ./steps {
  bounds, change_to, deploy, expect_usual_answer, five_fixes, open_paste_box, open_with,
  open_with_dop_limit, season, square, start_at, tally,
}

with test_tabs

test "pasted text is checked, and is still exactly as it was after a decision" {
  tab = open_with(square)
  expect tab.texts(css("h1")) == ["1 doubtful fix stretches this range from 4.9 to 29.7 km²"]
  tab.click("Exclude 1 undecided")
  tab.click("Change data")
  expect tab.value("Pasted text") == square
  expect tab.texts(css(".preview")) == [
    "5 of 6 rows can be read. The earliest is 4 Mar 2026, 01:00 UTC, at 0.00000° N, 30.00000° E.",
  ]
}

test "text with no fixes is explained, and canceling changes nothing" {
  tab = open_with(square)
  tab.click("Change data")
  tab.type("Pasted text", "time,x,y\n2026-03-04 01:00,611000,6812000")
  expect tab.has_text(css(".preview"), "Line 2: Latitude is not a number from -90 to 90.")
  expect tab.is_disabled("Check this track")
  tab.click("Cancel")
  expect tab.has_text(css("h1"), "from 4.9 to 29.7 km²")
}

test "decisions follow their rows into a longer download, and an old Undo can't touch them" {
  tab = open_with(square)
  tab.click("Exclude 1 undecided")
  tab.type("Reason for line 4", "In the lake")
  expect tab.is_visible("Undo")
  change_to(tab, square.replace("note\n", "note\n2026-03-04 00:00,0.01,30.01,\n"))
  expect tab.value("Reason for line 5") == "In the lake"
  expect not tab.is_visible("Undo")
}

test "she's asked before other text drops her decisions" {
  tab = open_with(square)
  tab.click("Exclude 1 undecided")
  change_to(tab, "2026-03-04 01:00,1.5,2.5")
  tab.click("Go back")
  expect tab.has_text(css("h1"), "covers 4.9 km²")
  tab.click("Check this track")
  tab.click("Drop and continue")
  expect tab.texts(css("h1")) == ["This range covers 0 km²"]
}

test "going back to the sample drops her decisions for good, but not her highest DOP" {
  tab = open_with_dop_limit(five_fixes)
  tab.click(css(".ranking [aria-label='Exclude line 4']"))
  for button in ["Change data", "Use the sample", "Check this track"] { tab.click(button) }
  expect tab.is_visible("Drop 1 decision?")
  tab.click("Drop and continue")
  expect tab.texts(css("h1")) == ["5 doubtful fixes stretch this range from 73.7 to 246.4 km²"]
  expect tab.has_text(css(".dop"), "There’s no DOP column")

  tab.click("Paste your data")
  tab.paste("Pasted text", five_fixes)
  tab.click("Check this track")
  expect_usual_answer(tab)
  expect tab.count(css(".ranking .decided")) == 0
}

test "what she decides in another tab, while she's being asked, is carried too" {
  tab = open_with(square)
  tab.click("Exclude 1 undecided")
  change_to(tab, square.replace("30.22", "30.02"))
  open_tab("/").click("Exclude line 7")
  tab.click("Drop and continue")
  expect tally(tab) == "4 kept, 1 excluded, 1 unreadable"
}

test "she's asked again if another tab has meanwhile given her more to lose" {
  tab = open_with(square)
  tab.click("Exclude 1 undecided")
  change_to(tab, "2026-03-04 01:00,1.5,2.5")
  open_tab("/").click("Exclude line 7")
  tab.click("Drop and continue")
  expect tab.is_visible("Drop 2 decisions?")
  tab.click("Go back")
  tab.click("Cancel")
  expect tally(tab) == "3 kept, 2 excluded, 1 unreadable"
}

const other_animal = "time,lat,lon\n2026-06-01 00:00,60.0000,10.0000"

test "the deployment follows a longer download, and she's asked before other text clears it" {
  tab = open_with(season)
  deploy(tab)
  tab.reload()
  expect bounds(tab) == ["2026-05-02 16:00", "2026-05-03"]
  change_to(tab, "{season}\n2026-05-07 00:00,61.1000,11.4500")
  expect tab.texts(css("tbody tr:nth-child(14) small")) == ["After the deployment."]

  change_to(tab, other_animal)
  expect tab.is_visible("Drop the deployment?")
  tab.click("Go back")
  expect bounds(tab) == ["2026-05-02 16:00", "2026-05-03"]
  expect tally(tab) == "7 kept, 6 excluded, 1 unreadable"
  tab.click("Check this track")
  tab.click("Drop and continue")
  expect bounds(tab) == ["", ""]
  expect tally(tab) == "1 kept, 0 excluded, 0 unreadable"
}

test "one question covers the deployment and a waiting decision, and a shared failed fix doesn't count" {
  tab = open_with(season)
  tab.click("Exclude line 2")
  deploy(tab)
  change_to(tab, "{other_animal}\n2026-05-02 06:00,,")
  expect tab.is_visible("Drop 1 decision and the deployment?")
  tab.click("Drop and continue")
  expect tally(tab) == "1 kept, 0 excluded, 1 unreadable"
}

test "a waiting decision follows its row" {
  tab = open_with(season)
  tab.click("Exclude line 2")
  deploy(tab)
  change_to(tab, season.replace("lon\n", "lon\n2026-04-30 00:00,61.1000,11.4500\n"))
  start_at(tab, "")
  expect tab.attribute("Exclude line 3", "aria-pressed") == "true"
  expect tally(tab) == "11 kept, 2 excluded, 1 unreadable"
}

test "the sample's deployment is cleared with no question" {
  tab = open_tab("/")
  start_at(tab, "2026-05-10")
  tab.click("Paste your data")
  tab.paste("Pasted text", season)
  tab.click("Check this track")
  expect bounds(tab) == ["", ""]
  expect tally(tab) == "12 kept, 0 excluded, 1 unreadable"
}

test "she's asked again if another tab has meanwhile set a deployment" {
  set_time_limit(120s)
  tab = open_with(season)
  tab.click("Exclude 1 undecided")
  change_to(tab, other_animal)
  expect tab.is_visible("Drop 1 decision?")
  deploy(open_tab("/"))
  tab.click("Drop and continue")
  expect tab.is_visible("Drop 1 decision and the deployment?")
}

test "a dropped file is read, with a warning if it mixes animals or isn't text" {
  tab = open_paste_box("")
  tab.add_file("a.xlsx", "application/zip", [80, 75, 0, 3])
  tab.drop_files(css(".drop-zone"), ["a.xlsx"])
  expect tab.has_text(css("dialog"), "That file isn’t plain text.")
  mixed = "Animal ID,time,lat,lon\nF1,2026-03-04 01:00,1,2\nM2,2026-03-04 01:00,3,4"
  tab.add_file("a.csv", "text/csv", mixed.bytes)
  tab.drop_files(css(".drop-zone"), ["a.csv"])
  expect tab.value("Pasted text") == mixed
  expect tab.has_text(css("dialog"), "more than one animal")
}

test "a file in an older encoding keeps its letters" {
  expect decoded([0xc5, 's', 'a', 0xb0]) == "Åsa°" and decoded("Åsa°".bytes) == "Åsa°"
}

test "a file from Excel on Windows keeps its quotes and dashes" {
  expect decoded([0x8a, 'a', 0x92, 's', 0x96]) == "Ša’s–"
}

test "a file that Excel saved for a Macintosh has its rows" {
  tab = open_paste_box("")
  tab.add_file("a.csv", "text/csv", square.replace("\n", "\r").bytes)
  tab.drop_files(css(".drop-zone"), ["a.csv"])
  expect tab.has_text(css(".preview"), "5 of 6 rows can be read.")
}

// Windows has no letters for these five.
fn is_letter(byte: u8) -> Bool { byte >= ' ' and byte is not 0x81 | 0x8d | 0x8f | 0x90 | 0x9d }

test "a file has the same lines however they end, and no letter becomes a control character" (
  lines: List<List<u8>>,
) {
  ending = each("\n", "\r\n", "\r")
  var bytes = List<u8>()
  for line in lines { bytes.extend(concat(["a", line.filter(is_letter), ending])) }

  text = decoded(bytes)
  expect text.lines().size == lines.size
  for char in text.lines().join("").chars { expect char >= ' ' and char is not '\u{80}'..='\u{9f}' }
}
