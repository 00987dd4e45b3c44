import csv
import test_tabs { css }
import ./steps { change_to, five_fixes, open_with, open_with_dop_limit, outcomes, square }

with test_tabs

test "the copy has every row, with its fate and her reason" {
  tab = open_with(square)
  tab.click("Exclude 1 undecided")
  tab.type("Reason for line 4", `In the "lake", again`)
  tab.click("Keep line 5")
  tab.click("Copy out")
  tab.click("Copy")
  expect tab.copied() == """
    time,lat,lon,note,source_line,status,marks,reason
    2026-03-04 01:00,0.00,30.00,collared,2,kept,,
    2026-03-04 02:00,0.00,30.02,,3,kept,,
    2026-03-04 03:00,0.01,30.22,"weak, 2D",4,excluded,"Impossible leap: 22.3 km off the track, at 22.3 km/h.","In the ""lake"", again"
    2026-03-04 04:00,0.02,30.02,,5,kept,,Checked and kept.
    battery low,,,,6,unreadable,,No readable date and time.
    2026-03-04 05:00,0.02,30.00,,7,kept,,

    """
}

test "the smaller copies divide the rows between them" {
  tab = open_with(square)
  tab.click("Exclude 1 undecided")
  tab.click("Copy out")
  for label in ["Kept only (4)", "Left out (2)"] {
    tab.click(label)
    tab.click("Download")
  }

  expect tab.downloads().map(file => file.name) == ["collar-kept.csv", "collar-left-out.csv"]
  lines =
    tab.downloads().map(file => csv.rows(file.text(), ',')[1..].map(cells => cells[4]).join(" "))
  expect lines == ["2 3 5 7", "4 6"]
}

test "she's warned while doubtful fixes are undecided" {
  tab = open_with(square)
  tab.click("Copy out")
  expect tab.has_text(css("dialog .alert"), "include 1 doubtful fix")
  tab.click("Close")
  tab.click("Exclude 1 undecided")
  tab.click("Copy out")
  expect tab.count(css("dialog .alert")) == 0
}

test "a reason doesn't cite a line that has since moved" {
  text = "{square}\n2026-03-04 05:00,0.02,30.00,"
  tab = open_with(text)
  tab.click("Exclude 2 undecided")
  change_to(tab, text.replace("note\n", "note\n2026-03-04 00:00,0.01,30.01,\n"))
  expect outcomes(tab)[7][2..] == [
    "Repeated time: same time and place as line 8.",
    "Repeated time: same time and place as another fix.",
  ]
}

test "under a new title, a repeat's mark cites its twin's new line, and its reason cites none" {
  text = "{five_fixes}\n2026-05-02 08:00,61.4900,11.0200,1.0"
  tab = open_with_dop_limit(text)
  tab.click(css(".ranking [aria-label='Exclude line 7']"))
  change_to(tab, "Lynx Nora\n{text}")
  expect tab.count(css("dialog")) == 0
  expect outcomes(tab)[6] == [
    "8",
    "excluded",
    "Repeated time: same time as line 5, but 1.1 km away.",
    "Repeated time: same time as another fix, but 1.1 km away.",
  ]

  // The table doesn't show a reason that only says the mark again.
  expect tab.texts(css("tbody tr:last-child small"))
    == ["Repeated time: same time as line 5, but 1.1 km away."]
}

test "a download keeps her tabs and is named for them, and has commas in place of spaces" {
  (gap, name, mark) = each(("\t", "collar-checked.tsv", "\t"), (" ", "collar-checked.csv", ","))
  tab = open_with_dop_limit(five_fixes.replace(",", gap))
  tab.click("Copy out")
  tab.click("Download")
  expect tab.downloads().map(file => file.name) == [name]
  expect tab.downloads()[0].text()
    == """
      time,lat,lon,HDOP,source_line,status,marks,reason
      2026-05-02 00:00,61.4000,11.0000,1.2,2,kept,,
      2026-05-02 04:00,61.4200,11.0000,2.0,3,kept,,
      2026-05-02 08:00,61.4800,11.0200,9.5,4,kept,High DOP: the collar reported 9.5.,
      2026-05-02 12:00,61.4200,11.0400,1.4,5,kept,,
      2026-05-02 16:00,61.4000,11.0400,1.1,6,kept,,

      """.replace(",", mark)
}
