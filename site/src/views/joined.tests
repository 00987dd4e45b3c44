// Text that has one download after another.
import test_tabs { BrowserTab, css, open_tab }
import unicode
import ./steps { expect_usual_answer, five_fixes, open_screened }

with test_tabs

const later_fix = "2026-05-02 20:00,61.4100,11.0300"

fn refusal(tab: BrowserTab) -> List<Text> { tab.texts(css("dialog .clash")) }

fn refusal_of(first: Int, second: Int) -> List<Text> {
  [
    "Lines {first} and {second} are different headings, so these downloads can’t be checked as one. "
      + "Check each by itself, or give them the same columns under one heading. "
      + "If either line is only a note, delete it.",
  ]
}

test "a second download with other columns is refused, and her earlier work is as it was" {
  set_time_limit(120s)
  (more, heading, ending) = each(
    (0, "time,lat,lon,temp,HDOP", "12.0,1.1"),
    (0, "time,lon,lat,HDOP", "1.1"),
    (500, "time,lat,lon,temp,HDOP", "12.0,1.1"),
  )
  tab = open_screened(five_fixes)
  tab.click("Change data")
  tab.click("Clear")
  fixes = "{later_fix},1.1\n".repeat(more)
  tab.paste("Pasted text", "{five_fixes}\n{fixes}{heading}\n{later_fix},{ending}")
  expect tab.is_disabled("Check this track")
  expect refusal(tab) == refusal_of(1, 7 + more)
  tab.click("Cancel")
  expect_usual_answer(tab)
}

test "a repeat of the same heading is an unreadable row" {
  heading = each("time,lat,lon,HDOP", " Time, LAT,lon ,hdop\u{a0}")
  tab = open_screened("{five_fixes}\n{heading}\n{later_fix},1.1")
  expect tab.texts(css("h1")) == ["1 doubtful fix stretches this range from 4.7 to 11.8 km²"]
  expect tab.texts(css(".ranking .subject > span")) == ["High DOP on line 4"]
  expect tab.has_text(css("tbody tr:nth-child(6)"), "No readable date and time.")
}

table Wording | time: Str | north: Str       | east: Str {
  short       | "time"    | "lat"            | "lon"
  full        | "stamp"   | "GPS_Latitude"   | "GPS_Longitude"
  german      | "Zeit"    | "Breite_(WGS84)" | "Länge_(WGS84)"
  russian     | "Время"   | "Широта"         | "Долгота"
}

table Shape | columns: Str {
  plain     | "@,^,>,HDOP"
  with_temp | "@,^,>,temp,HDOP"
  temp_last | "@,^,>,HDOP,temp"
  swapped   | "@,>,^,HDOP"
  with_id   | "id,@,^,>,HDOP"
  dop_first | "@,HDOP,^,>"
}

table Gap   | text: Str {
  comma     | ","
  semicolon | ";"
  bar       | "|"
  space     | " "
}

// A later download is in the first one's words, or else in words that the page knows.
data Download {
  shape: Shape,
  gap: Gap,
  is_in_known_words: Bool,
  is_in_capitals: Bool,
  has_title: Bool,
  has_failed_first: Bool,
  is_long: Bool,
}

type Downloads = List<Download> where 2 <= it.size <= 3

fn heading_of(download: Download, first_wording: Wording) -> Text {
  wording = if download.is_in_known_words { Wording.short } else { first_wording }
  named = download.shape.columns.replace("@", wording.time).replace("^", wording.north)
  named.replace(">", wording.east).replace(",", download.gap.text)
}

fn rows_of(download: Download) -> List<Text> {
  timed = download.shape.columns.replace("@", "2026-05-02 20:00").replace("id", "7")
  row = timed.replace("temp", "12.5").replace("HDOP", "1.1")
  var rows = List.filled(
    if download.is_long { 60 } else { 1 },
    row.replace("^", "61.410").replace(">", "11.030"),
  )
  if download.has_failed_first { rows.insert(0, row.replace("^", "NA").replace(">", "NA")) }
  rows.map(it => it.replace(",", download.gap.text))
}

// Gives the text, and the lines of the first heading and of the first that differs from it.
fn joined(wording: Wording, downloads: [Download]) -> (Text, (Int, Int)?) {
  var lines = List<Text>(), headings = List<(Int, Text)>()
  for at, drawn in downloads {
    download = Download { ..drawn, is_in_known_words: at > 0 and drawn.is_in_known_words }
    if download.has_title { lines.push("Luchs Nora") }
    heading = heading_of(download, wording)
    lines.push(if download.is_in_capitals { unicode.upper(heading) } else { heading })
    headings.push((lines.size, heading))
    lines.append(rows_of(download))
  }

  other = headings.first_where(it => it.1 != headings[0].1)
  (lines.join("\n"), other.map(it => (headings[0].0, it.0)))
}

test "joined downloads are refused just if their headings differ" (
  wording: Wording,
  downloads: Downloads,
) {
  (text, clash) = joined(wording, downloads)
  tab = open_tab("/")
  tab.click("Paste your data")
  tab.paste("Pasted text", text)
  expect tab.is_disabled("Check this track") == (clash is not none)
}
