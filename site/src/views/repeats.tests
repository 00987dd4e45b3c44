// What "Exclude undecided" does with two fixes at one time.
import test_tabs { BrowserTab, css }
import ./steps { change_to, five_fixes, limit_dop, marks, open_with, open_with_dop_limit, outcomes }

with test_tabs

const good_repeat = "{five_fixes}\n2026-05-02 08:00,61.4900,11.0200,1.0"

fn excluded_lines(tab: BrowserTab) -> List<Text> {
  outcomes(tab, part: "Left out").map(it => it[0])
}

fn has_button(tab: BrowserTab) -> Bool { tab.count(css(".ranking header button")) > 0 }

test "the repeat of a High DOP is left for her, and its own button works" {
  tab = open_with_dop_limit(good_repeat)
  expect tab.texts(css(".ranking .left")) == [
    "Left for you to decide: line 4 has a high DOP, so this may be the better fix at that time.",
  ]
  tab.click("Exclude 1 undecided")
  expect excluded_lines(tab) == ["4"] and not has_button(tab)
  expect marks(tab) == ["4 High DOP", "7 Repeated time"]
  expect tab.texts(css("h1")) == ["1 doubtful fix stretches this range from 4.7 to 13.0 km²"]
  expect tab.texts(css(".ranking .left"))
    == ["Left for you to decide: line 4 is excluded, so this may be the last fix at that time."]

  tab.click(css(".ranking [aria-label='Exclude line 7']"))
  expect tab.has_text(css("h1"), "This range covers 4.7 km²")
  expect tab.count(css(".ranking .left")) == 0
}

test "the repeat of a High DOP that she kept is left for her, until the limit clears that mark" {
  tab = open_with_dop_limit(good_repeat)
  tab.click(css(".ranking [aria-label='Keep line 4']"))
  expect tab.texts(css("h1")) == ["1 doubtful fix stretches this range from 11.8 to 13.0 km²"]
  expect not has_button(tab)
  expect tab.texts(css(".ranking li", showing: "on line 7"))[0].ends_with(
    "Left for you to decide: line 4 has a high DOP, so this may be the better fix at that time."
  )

  limit_dop(tab, "10")
  expect tab.count(css(".ranking .left")) == 0
  expect tab.texts(css(".ranking header button")) == ["Exclude 1 undecided"]
}

test "with no limit, the repeat is taken" {
  tab = open_with_dop_limit(good_repeat)
  limit_dop(tab, "")
  expect tab.count(css(".ranking .left")) == 0
  tab.click("Exclude 1 undecided")
  expect excluded_lines(tab) == ["7"]
}

test "a repeat that's over the limit is taken, and so is a leap's" {
  leap = "2026-05-02 08:00,61.4100,11.4000,1.0"
  tab = open_with_dop_limit(
    each(
      "{five_fixes}\n2026-05-02 08:00,61.4900,11.0200,8.0",
      "{five_fixes.replace("2026-05-02 08:00,61.4800,11.0200,9.5", leap)}\n{leap}",
    )
  )
  tab.click("Exclude 2 undecided")
  expect excluded_lines(tab) == ["4", "7"]
  expect tab.has_text(css("h1"), "This range covers 4.7 km²")
}

test "a fix that a longer download makes the repeat of an excluded one is left for her" {
  text = "{five_fixes}\n2026-05-02 16:00,61.4000,11.0410,1.1"
  tab = open_with(text)
  tab.click("Exclude 1 undecided")
  change_to(tab, """
    {text}
    2026-05-02 20:00,61.4000,11.0800,1.0
    2026-05-03 00:00,61.3900,11.0900,1.0
    2026-05-03 04:00,61.4000,11.1000,1.0
    """)
  expect marks(tab) == ["6 Repeated time"]
  expect excluded_lines(tab) == ["7"] and not has_button(tab)
  expect tab.has_text(css("h1"), "1 doubtful fix")

  tab.click("Exclude line 7")
  tab.click("Exclude 1 undecided")
  expect excluded_lines(tab) == ["6"]
}
