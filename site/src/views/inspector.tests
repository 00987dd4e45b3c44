import test_tabs { BrowserTab, css, open_tab, wait }
import ./steps { change_to, open_with, square }

with test_tabs

fn click_pin(tab: BrowserTab, number: Str) {
  tab.point_at(css(".pin", text: number), 8.0, 8.0)
  tab.pointer_down()
  tab.pointer_up()
}

test "a chosen fix is shown as pasted, with what excluding it would do now" {
  tab = open_tab("/")
  tab.click(css(".ranking li:first-child .subject"))
  expect tab.texts(css(".inspector code")) == ["2026-05-09 22:00,61.48655,11.36575,3"]
  expect tab.has_text(css(".about"), "takes 87.0 km² off the outline")
  tab.click(each("Previous fix", "Next fix"))
  expect tab.texts(css(".about")) == ["Not marked. Excluding it alone wouldn’t change the outline."]
}

test "the den survives excluding every doubt, though she may exclude it by hand" {
  tab = open_tab("/")
  tab.click("Exclude 5 undecided")
  tab.click(css(".attention li:last-child .subject"))
  expect tab.attribute("Exclude line 176", "aria-pressed") == "false"
  tab.click("Exclude line 176")
  expect tab.attribute("Exclude line 176", "aria-pressed") == "true"
}

test "a click on the map chooses the fix under it, zoomed in or not" {
  tab = open_tab("/")
  click_pin(tab, "2")
  expect tab.texts(css(".inspector h2")) == ["Line 28"]
  tab.click("Zoom in")
  wait(1s)
  click_pin(tab, "5")
  expect tab.texts(css(".inspector h2")) == ["Line 116"]
}

test "new text clears the choice" {
  tab = open_with(square)
  tab.click(css(".ranking .subject"))
  expect tab.count(css(".inspector h2")) == 1
  change_to(tab, "\n\n\n2026-03-04 01:00,1.5,2.5")
  expect tab.count(css(".inspector h2")) == 0
}

test "the chosen row wraps between its cells, and only a cell that's too wide is broken" {
  set_time_limit(120s)
  row = "2026-03-04 01:00,61.42538,11.05733,{"10,-2.5,1013,".repeat(8)}{"9".repeat(150)}"
  tab = open_with(row)
  tab.resize(each(360, 1100), 740)
  tab.click(css("tbody .subject"))
  expect tab.texts(css(".inspector code")) == [row]
  boxes = tab.bounding_boxes(css(".inspector code span"))
  expect boxes.size == 28
  (first, last) = (boxes[0], boxes[27])
  expect boxes[..27].all(box => box.height == first.height) and boxes[26].y > first.y
  expect last.height > first.height
  expect not tab.overflows_horizontally(css("html"))
}
