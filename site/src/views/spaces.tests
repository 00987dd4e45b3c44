// Between spaces, a compass letter or a time of day is part of the cell before it, or a cell
// itself.
import test_tabs { css }
import ./steps { copy_text, expect_usual_answer, five_under, open_with_dop_limit }

with test_tabs

test "a letter or a duration after the DOP is a cell of its own" {
  last = each("N", "0:45")
  tab = open_with_dop_limit(five_under("time lat lon HDOP mortality", " ", " {last}"))
  expect_usual_answer(tab)
  kept = copy_text(tab, part: "Kept only")
  expect kept.lines()[0].starts_with("time,lat,lon,HDOP,mortality,")
  expect kept.lines()[3].starts_with("2026-05-02 08:00,61.4800,11.0200,9.5,{last},4,kept,")
}

test "an N just after the longitude is a cell of its own" {
  tab = open_with_dop_limit(
    five_under("time lat lon mortality HDOP", " ")
      .replace("00 1.", "00 N 1.")
      .replace(" 2.0", " N 2.0")
      .replace(" 9.5", " N 9.5")
  )
  expect_usual_answer(tab)
  expect copy_text(tab, part: "Kept only")
    .lines()[3]
    .starts_with("2026-05-02 08:00,61.4800,11.0200,N,9.5,4,kept,")
}

test "the coordinates keep their own letters" {
  tab = open_with_dop_limit("""
    time lat lon HDOP mortality
    2026-05-02 00:00 61.4000 S 11.0000 W 1.2 N
    2026-05-02 04:00 61.4200 S 11.0000 W 2.0 N
    2026-05-02 08:00 61.4800 S 11.0200 W 9.5 N
    2026-05-02 12:00 61.4200 S 11.0400 W 1.4 N
    2026-05-02 16:00 61.4000 S 11.0400 W 1.1 N
    """)
  expect_usual_answer(tab)
  expect copy_text(tab, part: "Kept only")
    .lines()[3]
    .starts_with("2026-05-02 08:00,61.4800 S,11.0200 W,9.5,N,4,kept,")
  tab.click("Change data")
  expect tab.has_text(css(".preview"), "at 61.40000° S, 11.00000° W.")
}
