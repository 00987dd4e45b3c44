import test_tabs { css, open_tab, wait }
import ./steps { open_with, square, tally }

with test_tabs

test "every row comes back as pasted, and only the wild one and the unreadable one are marked" {
  tab = open_with(square)
  expect tab.texts(css("samp")).join("\n") == square.lines()[1..].join("\n")
  expect tab.texts(css("tbody small"))
    == ["Impossible leap: 22.3 km off the track, at 22.3 km/h.", "No readable date and time."]
  expect tally(tab) == "5 kept, 0 excluded, 1 unreadable"
  expect tab.has_text(css(".headline"), "1 row couldn’t be read.")
}

test "ticked rows get one verdict and one reason, even if that leaves no fixes" {
  tab = open_with(square)
  tab.click("Select all rows shown")
  tab.type("Reason for the ticked rows", "Before release")
  tab.click("Exclude 5 ticked")
  expect tally(tab) == "0 kept, 5 excluded, 1 unreadable"
  expect tab.count(css("tbody small", text: "Before release")) == 5
  expect tab.texts(css("h1")) == ["This range covers 0 km², down from 29.7 as pasted"]
}

test "the rows can be narrowed to one mark" {
  tab = open_tab("/")
  tab.click("Filter by Mark")
  tab.click(css("label", showing: "Repeated time"))
  expect tab.texts(css("tbody td:nth-child(2)")) == ["16", "116"]
}

test "a fix that a new top speed has cleared still says why it was excluded" {
  tab = open_tab("/")
  tab.click("Exclude line 74")
  tab.type("Top speed slider", "21")
  tab.type("Search", "leap")
  wait(1s)
  expect tab.texts(css("tbody small:not(.finding)"))
    == ["Impossible leap: 12.3 km off the track, at 6.1 km/h."]
}

test "a long row wraps between its cells, and only a cell that's too wide is broken" {
  set_time_limit(120s)
  numbers = "2026-03-04 01:00,61.42538,11.05733,{"10,-2.5,1013,".repeat(8)}"
  tab = open_with("{numbers}{"9".repeat(150)}".replace(",", each(",", "\t")))
  tab.resize(each(360, 1100), 740)
  boxes = tab.bounding_boxes(css("samp span"))
  expect boxes.size == 28
  (first, last) = (boxes[0], boxes[27])
  expect boxes[..27].all(box => box.height == first.height) and boxes[26].y > first.y
  expect last.height > first.height
  expect not tab.overflows_horizontally(css("html"))
}
