// Which line is taken for the heading, and what follows from that.
import test_tabs { css }
import ./steps {
  change_to, copy_text, expect_usual_answer, five_fixes, five_under, open_with_dop_limit, tally,
}

with test_tabs

test "a heading in her own words has its DOP column, and is copied out" {
  set_time_limit(120s)
  (heading, gap, ending) = each(
    ("Zeit,Breite (WGS84),Länge (WGS84),HDOP", ",", ""),
    ("time,GPSLat,GPSLon,HDOP,Act1", ",", ",3"),
    ("Zeit;Breite;Länge;HDOP", ";", ";"),
    ("time,lat,lon,HDOP\u{a0}", ",", ""),
  )
  tab = open_with_dop_limit(five_under(heading, gap, ending))
  expect_usual_answer(tab)
  expect tab.is_visible("in the column “HDOP”")
  expect copy_text(tab, part: "Kept only").lines()[0].starts_with("{heading}{gap}")
}

test "a title above the heading is the only unreadable row" {
  tab = open_with_dop_limit(five_under("Luchs Nora\nZeit;Breite;Länge;HDOP", ";"))
  expect_usual_answer(tab, line: 5, unreadable: 1)
  expect tab.has_text(css("tbody tr:first-child"), "Luchs Nora")
}

test "a title isn't a heading" {
  tab = open_with_dop_limit(five_fixes)
  change_to(tab, five_under("Luchs Nora", ";"))
  expect tally(tab) == "5 kept, 0 excluded, 1 unreadable"
  expect tab.has_text(css(".dop"), "There’s no DOP column")
}
