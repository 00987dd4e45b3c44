import test_tabs { css, open_tab }
import ./views/steps { open_with, square }

with test_tabs

test "the text, the limits and the decisions survive a reload" {
  tab = open_with(square)
  tab.click("Exclude 1 undecided")
  tab.type("Reason for line 4", "In the lake")
  tab.type("Top speed slider", "13")
  tab.reload()
  expect tab.texts(css("h1")) == ["This range covers 4.9 km², down from 29.7 as pasted"]
  expect tab.value("Reason for line 4") == "In the lake"
  expect tab.value("Top speed in km/h") == "8"
}

test "two tabs add to each other's decisions" {
  (first, second) = (open_tab("/"), open_tab("/"))
  first.click("Keep line 74")
  second.click("Exclude line 28")
  first.click("Exclude 3 undecided")
  expect second.texts(css("h1")) == ["This range covers 119.4 km², down from 246.4 as pasted"]
}

test "with no room to save, she's told, and can go on working" {
  tab = open_tab("/")
  tab.set_storage_full(true)
  tab.click("Paste your data")
  tab.type("Pasted text", square)
  tab.click("Check this track")
  tab.click("Exclude 1 undecided")
  expect tab.has_text(css("h1"), "covers 4.9 km²")
  expect tab.has_text(css(".headline"), "couldn’t save your work")
}

test "decisions about text that wasn't saved aren't applied to the text that was" {
  tab = open_with(square)
  tab.click("Exclude 1 undecided")
  tab.store(:local, "source", none)
  tab.reload()
  expect tab.attribute(css(".excluded-dots.hollow"), "d") == ""
}
