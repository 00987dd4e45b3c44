import test_tabs { css, open_tab }
import ./steps { open_with, square }

with test_tabs

test "the sample's captions tell its story, and follow her decisions" {
  tab = open_tab("/")
  tab.click("Exclude line 28")
  tab.click("Keep line 153")
  expect tab.texts(css(".caption text:not(.title)")) == [
    "9 May, adds 45.7 km²",
    "6 May, excluded",
    "18 May, kept",
    "5 May, adds 8.4 km²",
    "until 16 May",
    "A den, a death or",
    "a dropped collar?",
  ]
  expect tab.texts(css(".accented .title")) == ["A leap of 12.3 km", "Two places at once"]
  expect tab.texts(css(".pin.excluded")) == ["2"]
}

// The track is 24.46 km wide, and is drawn from 50.4 to 669.6, so 2 km is 50.6 across.
test "the pin and its leader are on the wild fix, and the scale bar is true" {
  tab = open_with(square)
  for (shape, attribute) in [(".pin circle", "cx"), (".caption line", "x1")] {
    x = tab.attribute(css(shape), attribute)?.to_float() else 0.0
    expect x.is_near(669.6, 0.1)
  }

  expect tab.texts(css(".scale text")) == ["N", "2 km"]
  expect tab.attribute(css(".scale .bar"), "d") == "M28 21v4h50.6v-4"
}
