import test_tabs { css, open_tab }

with test_tabs

test "the sample's silence and den are each flagged once" {
  tab = open_tab("/")
  expect tab.texts(css(".attention .subject > span"))
    == ["Long silence at line 126", "Stillness at lines 176 to 207"]
  expect tab.has_text(css(".attention"), "16 May: first fix in 60 hours.")
  expect tab.has_text(css(".attention"), "20 May: hardly moved for 62 hours.")
}

test "each limit clears its own flag" {
  (field, entry, left) = each(
    ("Hours of silence", "60", "Stillness"),
    ("Hours of stillness", "63", "Long silence"),
    ("Meters of stillness", "5", "Long silence"),
  )
  tab = open_tab("/")
  tab.type(field, entry)
  tab.press("enter")
  expect tab.texts(css(".attention strong")) == [left]
}
