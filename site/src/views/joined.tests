// Text that has one download after another.
import test_tabs { BrowserTab, css, role }
import ./steps { expect_usual_answer, five_fixes, five_under, open_paste_box, open_with_dop_limit }

with test_tabs

const later_fix = "2026-05-02 20:00,61.4100,11.0300"

fn refusal(tab: BrowserTab) -> List<Text> { tab.texts(css("dialog .clash")) }

fn refusal_of(first: Int, second: Int) -> List<Text> {
  [
    "Lines {first} and {second} are different headings, so these downloads can’t be checked as one. "
      + "Check each by itself, or give them the same columns under one heading. "
      + "If either line is only a note, delete it.",
  ]
}

test "a second download with other columns is refused, and her earlier work is as it was" {
  set_time_limit(120s)
  (more, heading, ending) = each(
    (0, "time,lat,lon,temp,HDOP", "12.0,1.1"),
    (0, "time,lon,lat,HDOP", "1.1"),
    (500, "time,lat,lon,temp,HDOP", "12.0,1.1"),
  )
  tab = open_with_dop_limit(five_fixes)
  tab.click("Change data")
  tab.click("Clear")
  fixes = "{later_fix},1.1\n".repeat(more)
  tab.paste("Pasted text", "{five_fixes}\n{fixes}{heading}\n{later_fix},{ending}")
  expect tab.is_disabled("Check this track")
  expect refusal(tab) == refusal_of(1, 7 + more)
  tab.click("Cancel")
  expect_usual_answer(tab)
}

test "a repeat of the same heading is an unreadable row" {
  heading = each("time,lat,lon,HDOP", " Time, LAT,lon ,hdop\u{a0}")
  tab = open_with_dop_limit("{five_fixes}\n{heading}\n{later_fix},1.1")
  expect tab.texts(css("h1")) == ["1 doubtful fix stretches this range from 4.7 to 11.8 km²"]
  expect tab.texts(css(".ranking .subject > span")) == ["High DOP on line 4"]
  expect tab.has_text(css("tbody tr:nth-child(6)"), "No readable date and time.")
}

test "the refusal stands whichever columns she chooses, and goes when the headings agree" {
  set_time_limit(120s)
  text = "{five_under("Zeit,Breite,Länge,HDOP")}\nZeit,Länge,Breite,HDOP\n{later_fix},1.1"
  tab = open_paste_box(text)
  tab.type(role(:field, "Longitude"), "HDOP")
  expect tab.is_disabled("Check this track") and refusal(tab) == refusal_of(1, 7)
  tab.type("Pasted text", text.replace("Länge,Breite", "Breite,Länge"))
  expect not tab.is_disabled("Check this track") and refusal(tab).is_empty()
}
