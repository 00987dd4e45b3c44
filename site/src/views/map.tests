import test_tabs { BrowserTab, css, open_tab, wait }
import ./steps { open_with, square }

with test_tabs

fn outline(tab: BrowserTab, kind: Str) -> Text {
  tab.attribute(css(".{kind}-outline"), "d") else ""
}

test "the outline tightens from the pasted one to the range, even if she changes her mind midway" {
  tab = open_tab("/")
  expect outline(tab, "current") == outline(tab, "pasted")
  tab.click("Exclude line 74")
  wait(200ms)
  expect outline(tab, "current") != outline(tab, "pasted")
  expect tab.texts(css("figcaption b")) == ["73.7 km²", "159.4 km²", "246.4 km²"]
  tab.click("Exclude line 74")
  tab.click("Exclude 5 undecided")
  wait(1s)
  expect outline(tab, "current") == outline(tab, "settled")
  expect tab.texts(css("figcaption b")) == ["73.7 km²", "246.4 km²"]
}

test "the map closes in once a far fix is excluded, and says so" {
  tab = open_with(square)
  tab.click("Exclude 1 undecided")
  expect tab.texts(css(".scale text")) == ["N", "500 m"]
  expect tab.is_visible("Some of what you excluded is off the map.")
}

test "zooming in changes the scale, and captions only what's in view" {
  tab = open_tab("/")
  tab.click("Zoom in")
  tab.click("Zoom in")
  expect tab.texts(css(".scale text")) == ["N", "1 km"]
  expect tab.texts(css(".caption .title")) == ["Silent for 60 hours", "Still for 62 hours"]
}

test "a pin stays on its fix when the map is zoomed and moved" {
  tab = open_tab("/")
  tab.click("Exclude line 116")
  tab.click("Zoom in")
  wait(1s)
  before = tab.bounding_box(css(".pin.excluded circle"))
  for key in ["down", "left"] { tab.press_in(css(".zoomable-frame"), key) }
  wait(1s)
  (pin, fix) = (tab.bounding_box(css(".pin.excluded circle")), tab.bounding_box(css(".hollow")))
  expect pin.x > before.x and pin.y < before.y
  expect (pin.x + pin.width / 2.0).is_near(fix.x + fix.width / 2.0, 1.0)
  expect (pin.y + pin.height / 2.0).is_near(fix.y + fix.height / 2.0, 1.0)
}

test "the shaded wedge is the range that keeping just the chosen fix would give" {
  tab = open_tab("/")
  tab.click(css(".ranking li:first-child .subject"))
  wedge = tab.attribute(css(".wedge"), "d")
  tab.click(css(".inspector [aria-label='Keep line 74']"))
  expect wedge == outline(tab, "settled")
}
