import test_tabs { css, open_tab }

with test_tabs

// The sample's areas in these tests were worked out separately, by gift wrapping on a sphere.
test "the page opens on the sample, and says what its doubtful fixes do" {
  tab = open_tab("/")
  expect tab.texts(css("h1")) == ["5 doubtful fixes stretch this range from 73.7 to 246.4 km²"]
  expect tab.has_text(css(".headline"), "262 fixes from 4 May 2026 to 28 May 2026")
}

test "the page fits a phone" {
  tab = open_tab("/")
  tab.resize(360, 740)
  expect not tab.overflows_horizontally(css("html"))
  added = tab.bounding_box(css(".ranking li:first-child .added"))
  expect added.width > 80.0 and not added.overlaps(tab.bounding_box("Keep line 74"))
}
