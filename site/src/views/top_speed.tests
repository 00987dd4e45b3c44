import test_tabs { css, open_tab }

with test_tabs

test "a higher top speed clears the leaps, but not the repeated times" {
  tab = open_tab("/")
  expect tab.count(css(".speeds .over")) == 6
  tab.type("Top speed slider", "13")
  expect tab.value("Top speed in km/h") == "8"
  expect tab.texts(css(".ranking strong")) == ["Repeated time", "Repeated time"]
  expect tab.count(css(".speeds .over")) == 0
}

test "a limit between a leap's two speeds still blames just the wild fix" {
  tab = open_tab("/")
  tab.type("Top speed in km/h", "6")
  tab.press("enter")
  expect tab.count(css(".speeds .over")) == 1
  expect tab.texts(css(".ranking .subject > span"))
    == ["Impossible leap on line 74", "Repeated time on line 16", "Repeated time on line 116"]
}

test "the worst leaps don't drop out of the ranking at a top speed that's far too low" {
  tab = open_tab("/")
  tab.type("Top speed slider", each("0", "1", "2"))
  expect tab.texts(css(".ranking .subject > span"))[..3]
      .map(it => it.replace("Impossible leap on line ", ""))
    == ["74", "28", "153"]
}

test "a fix stays excluded when a new top speed clears its mark" {
  tab = open_tab("/")
  tab.click("Exclude 5 undecided")
  tab.type("Top speed slider", "21")
  expect tab.texts(css("h1")) == ["This range covers 73.7 km², down from 246.4 as pasted"]
}

test "a speed that makes no sense changes nothing" {
  tab = open_tab("/")
  tab.type("Top speed in km/h", each("0", "-3", "fast", "", "9000"))
  tab.press("enter")
  expect tab.count(css(".ranking li")) == 5
}

// The chart then runs from 0.05 to 16 km/h in 75 pixels, so 8 km/h is 75 × ln 2 / ln 320 down.
test "the dashed line is drawn at her limit" {
  tab = open_tab("/")
  tab.type("Top speed slider", "13")
  expect tab.attribute(css(".speeds .top"), "y1") == "9"
}
