import test_tabs { css, open_tab }

with test_tabs

// The sample's areas in these tests were worked out separately, by gift wrapping on a sphere.
test "the page opens on the sample, and says what its doubtful fixes do" {
  tab = open_tab("/")
  expect tab.texts(css("h1")) == ["5 doubtful fixes stretch this range from 73.7 to 246.4 km²"]
  expect tab.has_text(css(".headline"), "262 fixes from 4 May 2026 to 28 May 2026")
}
