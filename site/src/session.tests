import test_tabs { css, open_tab }
import ./views/steps {
  bounds, change_to, deploy, end_at, open_with, season, square, start_at, tally,
}

with test_tabs

test "the text, the limits and the decisions survive a reload" {
  tab = open_with(square)
  tab.click("Exclude 1 undecided")
  tab.type("Reason for line 4", "In the lake")
  tab.type("Top speed slider", "13")
  tab.reload()
  expect tab.texts(css("h1")) == ["This range covers 4.9 km², down from 29.7 as pasted"]
  expect tab.value("Reason for line 4") == "In the lake"
  expect tab.value("Top speed in km/h") == "8"
}

test "two tabs add to each other's decisions" {
  (first, second) = (open_tab("/"), open_tab("/"))
  first.click("Keep line 74")
  second.click("Exclude line 28")
  first.click("Exclude 3 undecided")
  expect second.texts(css("h1")) == ["This range covers 119.4 km², down from 246.4 as pasted"]
}

test "with no room to save, she's told, and can go on working" {
  set_time_limit(120s)
  tab = open_tab("/")
  tab.set_storage_full(true)
  tab.click("Paste your data")
  tab.type("Pasted text", square)
  tab.click("Check this track")
  tab.click("Exclude 1 undecided")
  expect tab.has_text(css("h1"), "covers 4.9 km²")
  expect tab.has_text(css(".headline"), "couldn’t save your work")
}

test "decisions about text that wasn't saved aren't applied to the text that was" {
  tab = open_with(square)
  tab.click("Exclude 1 undecided")
  tab.store(:local, "source", none)
  tab.reload()
  expect tab.attribute(css(".excluded-dots.hollow"), "d") == ""
}

test "a download that's too long to save doesn't cost her the decisions that were saved" {
  tab = open_with(square)
  tab.click("Exclude 1 undecided")
  tab.set_storage_full(true)
  change_to(tab, "{square}\n2026-03-04 06:00,0.01,30.01,")

  // There was no room for the text, but there is for the decisions.
  tab.set_storage_full(false)
  tab.click("Exclude line 8")
  expect tally(tab) == "4 kept, 2 excluded, 1 unreadable"
  tab.reload()
  expect tally(tab) == "4 kept, 1 excluded, 1 unreadable"
}

test "whichever saves fail, another tab finds all that was there at the last one with no warning" {
  set_time_limit(120s)
  tab = open_with(square)
  var text: Text = square, saved = List<Text>()
  for step in 0..5 {
    tab.set_storage_full(step > 0 and each(false, true))
    if step % 2 == 0 {
      tab.click(css("tbody tr:nth-child({step + 1}) [aria-label^='Exclude']"))
    } else {
      text = text.replace("note\n", "note\nno fix\n")
      change_to(tab, text)
    }

    if not tab.has_text(css(".headline"), "couldn’t save") { saved = tab.texts(css("tbody tr")) }
  }

  expect tally(tab) == "2 kept, 3 excluded, 3 unreadable"
  expect open_tab("/").texts(css("tbody tr")) == saved
}

test "two tabs add to each other's bounds and decisions" {
  (first, second) = (open_with(season), open_tab("/"))
  start_at(first, "2026-05-02 16:00")
  second.click("Exclude 1 undecided")
  end_at(first, "2026-05-03")
  second.click("Exclude line 12")
  for tab in [first, second] {
    expect bounds(tab) == ["2026-05-02 16:00", "2026-05-03"]
    expect tally(tab) == "5 kept, 7 excluded, 1 unreadable"
  }
}

test "the deployment of text that wasn't saved isn't applied to the text that was" {
  tab = open_with(season)
  deploy(tab)
  tab.set_storage_full(true)
  change_to(tab, square)
  tab.click("Drop and continue")
  tab.set_storage_full(false)
  start_at(tab, "2026-03-04 02:00")
  expect tally(tab) == "4 kept, 1 excluded, 1 unreadable"
  tab.reload()
  expect bounds(tab) == ["2026-05-02 16:00", "2026-05-03"]
  expect tally(tab) == "7 kept, 5 excluded, 1 unreadable"
}

test "if new text was saved and nothing else was, the old deployment isn't applied to it" {
  tab = open_with(season)
  deploy(tab)
  earlier = tab.stored(:local, "decisions")
  change_to(tab, square)
  tab.click("Drop and continue")
  tab.store(:local, "decisions", earlier)
  tab.reload()
  expect bounds(tab) == ["", ""]
  tab.click("Exclude 1 undecided")
  expect tally(tab) == "4 kept, 1 excluded, 1 unreadable"
}
