import test_tabs { css, open_tab }
import ./steps { five_fixes, open_with_dop_limit, tally }

with test_tabs

test "the sample's doubtful fixes are listed with the worst first" {
  tab = open_tab("/")
  expect tab.texts(css(".ranking .subject > span")) == [
    "Impossible leap on line 74", "Impossible leap on line 28", "Impossible leap on line 153",
    "Repeated time on line 16", "Repeated time on line 116",
  ]
  expect tab.texts(css(".added"))
    == ["+45.7 km²", "+34.6 km²", "+16.9 km²", "+8.4 km²", "adds nothing"]
  expect tab.is_visible("12.3 km off the track, at 6.1 km/h")
  expect tab.is_visible("same time as line 15, but 2.8 km away")
}

test "excluding a fix shrinks the range, and pressing again takes that back" {
  tab = open_tab("/")
  tab.click("Exclude line 74")
  expect tab.texts(css("h1")) == ["4 doubtful fixes stretch this range from 73.7 to 159.4 km²"]
  tab.click("Exclude line 74")
  expect tab.texts(css("h1")) == ["5 doubtful fixes stretch this range from 73.7 to 246.4 km²"]
}

test "excluding the undecided fixes spares one that she kept" {
  tab = open_tab("/")
  tab.click("Keep line 74")
  tab.click("Exclude 4 undecided")
  expect tab.texts(css("h1")) == ["This range covers 119.4 km², down from 246.4 as pasted"]
}

test "ten doubtful fixes are listed at first, but excluding the undecided takes the rest too" {
  tab = open_with_dop_limit(five_fixes + "\n{five_fixes.lines()[1]}".repeat(12))
  listed = tab.texts(css(".ranking .subject > span"))
  expect listed.size == 10 and listed[0] == "High DOP on line 4"
  more = "Show more of the 13 doubtful fixes"
  expect tab.is_visible(more)
  if each(false, true) {
    tab.click(more)
    expect tab.count(css(".ranking li")) == 13 and not tab.is_visible(more)
  }

  tab.click("Exclude 13 undecided")
  expect tally(tab) == "4 kept, 13 excluded, 0 unreadable"
  expect tab.texts(css("h1")) == ["This range covers 4.7 km², down from 11.8 as pasted"]
}

test "Undo leaves alone what she decided before and since" {
  tab = open_tab("/")
  tab.click("Exclude line 74")
  tab.click("Exclude 4 undecided")
  tab.click("Keep line 116")
  tab.click("Undo")
  expect tab.texts(css("h1")) == ["3 doubtful fixes stretch this range from 73.7 to 159.4 km²"]
}

test "a reason that a slip of the mouse erased can be brought back" {
  tab = open_tab("/")
  tab.click("Exclude line 74")
  tab.type("Reason for line 74", "In the lake")
  tab.click("Keep line 74")
  if each(false, true) { tab.click("Exclude line 74") }
  tab.click("Undo")
  expect tab.attribute("Exclude line 74", "aria-pressed") == "true"
  expect tab.value("Reason for line 74") == "In the lake"
}

test "a doubtful fix inside the outline isn't said to stretch it" {
  tab = open_tab("/")
  for line in [74, 28, 153, 16] {
    tab.click(css(".ranking [aria-label='Exclude line {line}']"))
  }

  expect tab.texts(css("h1")) == ["This range covers 73.7 km², with or without 1 doubtful fix"]
}

test "each bar is its fix's share of the worst one's area" {
  tab = open_tab("/")
  full = tab.bounding_box(css(".ranking li:first-child .added")).width
  bars = tab.bounding_boxes(css(".ranking .bar"))[..4]
  expect bars.map(bar => (bar.width / full).to_fixed(2)) == ["1.00", "0.76", "0.37", "0.18"]
}
