import test_tabs { BrowserTab, css }
import ../sample
import ./steps {
  bounds, choose_line, deploy, end_at, left_out, marks, open_with, outcomes, season, start_at,
  tally,
}

with test_tabs

test "the fixes from the office are excluded, and lose their marks" {
  tab = open_with(season)
  expect bounds(tab) == ["", ""]
  expect tab.texts(css("h1")) == ["1 doubtful fix stretches this range from 64.8 to 393.2 km²"]
  expect marks(tab) == [
    "2 Stillness", "3 Stillness", "4 Stillness", "6 Stillness", "7 Fast step", "10 Impossible leap",
    "14 Long silence",
  ]
  expect tab.count(css(".attention li")) == 3

  deploy(tab)
  expect tab.texts(css("h1")) == ["1 doubtful fix stretches this range from 5.9 to 37.2 km²"]
  expect marks(tab) == ["10 Impossible leap"]
  expect tab.texts(css(".added")) == ["+31.3 km²"]
  expect tab.count(css(".attention li")) == 0
  expect tally(tab) == "7 kept, 5 excluded, 1 unreadable"
  expect left_out(tab) == [
    "2 Before the deployment.", "3 Before the deployment.", "4 Before the deployment.",
    "5 No position was recorded.", "6 Before the deployment.", "14 After the deployment.",
  ]
  expect tab.texts(css(".headline p")) == [
    "7 fixes from 2 May 2026 to 3 May 2026. 4 fixes fall before the deployment, and 1 after. Times are UTC. 1 row couldn’t be read.",
  ]
  expect tab.texts(css("figcaption .key"))
    == ["Range 5.9 km²", "With undecided fixes 37.2 km²", "As pasted 393.2 km²"]

  tab.click("Exclude 1 undecided")
  expect tab.texts(css("h1")) == ["This range covers 5.9 km², down from 393.2 as pasted"]
  expect tab.is_visible("Excluded fix")
  tab.click("Copy out")
  expect tab.is_visible("5 fixes are excluded for being outside the deployment.")
}

test "a fix on the start is inside, and one a second before it isn't" {
  tab = open_with(season)
  start_at(tab, "2026-05-01 12:00")
  expect left_out(tab) == ["2 Before the deployment.", "5 No position was recorded."]
  expect marks(tab).filter(it => it.contains("Still"))
    == ["3 Stillness", "4 Stillness", "6 Stillness"]
  expect tab.has_text(css(".attention ul"), "hardly moved for 24 hours")

  start_at(tab, each("2026-05-01 12:00:01", "2026-05-02"))
  expect left_out(tab)
    == ["2 Before the deployment.", "3 Before the deployment.", "5 No position was recorded."]
  expect marks(tab) == ["7 Fast step", "10 Impossible leap", "14 Long silence"]
}

test "she can start and end at a chosen fix, even one that's outside" {
  tab = open_with(season)
  choose_line(tab, 7)
  tab.click("Start here")
  choose_line(tab, 12)
  tab.click("End here")
  expect tally(tab) == "6 kept, 6 excluded, 1 unreadable"
  expect tab.texts(css("h1")) == ["1 doubtful fix stretches this range from 4.7 to 26.0 km²"]

  choose_line(tab, 13)
  expect tab.texts(css(".about"))
    == ["After the deployment. It’s excluded, and isn’t checked or drawn."]
  expect tab.count(css(".inspector .verdict, .spotlight")) == 0
  tab.click("End here")
  expect tab.count(css(".inspector .verdict, .spotlight")) == 2
  expect tab.texts(css("h1")) == ["1 doubtful fix stretches this range from 5.9 to 37.2 km²"]

  choose_line(tab, 14)
  tab.click("Start here")
  expect tab.has_text(css(".inspector [role='alert']"), "later than its end")
  expect bounds(tab) == ["2026-05-02 16:00", "2026-05-03 23:59:30"]
  expect tally(tab) == "7 kept, 5 excluded, 1 unreadable"

  tab.click("Previous fix")
  expect tab.texts(css(".inspector h2")) == ["Line 13"]
  expect tab.count(css(".inspector [role='alert']")) == 0
}

test "a fix that she starts and ends at is inside, whatever its offset and fraction of a second" {
  tab = open_with(
    "time,lat,lon\n2026-05-02T18:00:00.000250+02:00,61.4,11.0\n2026-05-02T16:00:00Z,61.4,11.1"
  )
  choose_line(tab, 2)
  for button in ["Start here", "End here"] { tab.click(button) }
  tab.reload()
  expect bounds(tab) == ["2026-05-02 16:00:00.00025", "2026-05-02 16:00:00.00025"]
  expect left_out(tab) == ["3 Before the deployment."]
}

fn decide(tab: BrowserTab, verb: Str, line: Int, reason: Str) {
  choose_line(tab, line)
  tab.click(css(".inspector [aria-label='{verb} line {line}']"))
  tab.type(css(".inspector .reason"), reason)
}

fn tick(tab: BrowserTab, line: Int) {
  tab.click(css("tbody tr:nth-child({line - 1}) [type='checkbox']"))
}

test "her decisions and reasons wait outside the deployment, and come back with their fixes" {
  tab = open_with(season)
  decide(tab, "Exclude", 2, "bench test")
  decide(tab, "Exclude", 3, "")
  decide(tab, "Keep", 14, "seen by the warden")
  deploy(tab)
  expect left_out(tab) == [
    "2 bench test", "3 Before the deployment.", "4 Before the deployment.",
    "5 No position was recorded.", "6 Before the deployment.", "14 After the deployment.",
  ]
  expect tab.count(css("tbody .verdict")) == 7 and tab.count(css(".reason")) == 0

  for line in [4, 8] { tick(tab, line) }
  tab.click("Exclude 1 ticked")
  start_at(tab, "")
  end_at(tab, "")
  rows = outcomes(tab)
  expect rows.filter(it => it[1] == "excluded").map(it => it[0]) == ["2", "3", "8"]
  expect [0, 2, 12].map(i => "{rows[i][0]} {rows[i][1]} {rows[i][3]}")
    == ["2 excluded bench test", "4 kept ", "14 kept seen by the warden"]
}

test "a reason for the ticked rows doesn't replace one that's waiting" {
  tab = open_with(season)
  decide(tab, "Exclude", 2, "bench test")
  deploy(tab)
  tab.click("Select all rows shown")
  tab.type("Reason for the ticked rows", "all")
  tab.click(each("Keep 7 ticked", "Exclude 7 ticked"))
  start_at(tab, "")
  expect left_out(tab)[..2] == ["2 bench test", "5 No position was recorded."]
}

test "Undo brings back an erased reason, even if its fix has since gone outside" {
  tab = open_with(season)
  decide(tab, "Exclude", 2, "bench test")
  tab.click(css(".inspector [aria-label='Keep line 2']"))
  deploy(tab)
  tab.click("Undo")
  expect left_out(tab)[0] == "2 bench test"
}

test "a bound that makes no sense is refused with a reason, and changes nothing" {
  tab = open_with(season)
  deploy(tab)
  (text, why) = each(
    ("2026-02-30", "“2026-02-30” isn’t a real date"),
    ("03/05/2026", "written like 2026-05-02"),
    ("2026-05-04", "can’t start at 2026-05-04, since that’s later than its end, 2026-05-03."),
  )
  start_at(tab, text)
  expect tab.has_text(css(".deployment [role='alert']"), why)
  expect bounds(tab) == ["2026-05-02 16:00", "2026-05-03"]
  expect tally(tab) == "7 kept, 5 excluded, 1 unreadable"
  start_at(tab, "2026-05-03")
  expect tab.count(css(".deployment [role='alert']")) == 0
}

test "a deployment can be one instant long" {
  tab = open_with(season)
  start_at(tab, "2026-05-03 04:00")
  end_at(tab, "2026-05-03 04:00")
  expect outcomes(tab, part: "Kept only") == [["10", "kept", "", ""]]
}

test "with no fix inside, the headline says so, and she can still copy out and change the bounds" {
  tab = open_with(season)
  deploy(tab)
  end_at(tab, "2026-05-04")
  start_at(tab, "2026-05-04")
  expect tab.texts(css("h1")) == ["No fix is inside the deployment"]
  expect tab.has_text(css(".headline p"), "11 fixes fall before the deployment, and 1 after.")
  expect tab.texts(css("figcaption span")) == ["As pasted 393.2 km²"]
  expect tally(tab) == "0 kept, 12 excluded, 1 unreadable"
  expect outcomes(tab, part: "Kept only").is_empty()
  deploy(tab)
  expect tally(tab) == "7 kept, 5 excluded, 1 unreadable"
}

// All that the page says and draws of the fixes that it checks.
fn findings(tab: BrowserTab) -> List<Text> {
  var found =
    tab.texts(css("h1, .ranking, .attention li, .map svg text, .key.range, .key.doubtful"))
  for path in [
    "current-outline", "settled-outline", "steps", "silent-steps", "doubtful-steps", "dots",
    "hollow",
  ] {
    found.push(tab.attribute(css("path.{path}"), "d") else panic("it's drawn"))
  }

  for i in 1..=tab.count(css(".caption")) {
    for end in ["x2", "y2"] {
      found.push(tab.attribute(css(".caption:nth-of-type({i}) line"), end) else panic("it's drawn"))
    }
  }

  found.push("{tab.count(css(".speeds line"))} strokes, {tab.count(css(".speeds .over"))} too fast")
  found + marks(tab)
}

test "a fix that's outside has no say, however far off it is" {
  (near, far) = (
    open_with(season),
    open_with(
      season.replace("06 00:00,61.1000,11.4500", "06 00:00,52.4300,13.5300"),
      browser: "other",
    ),
  )
  for tab in [near, far] { deploy(tab) }
  expect findings(far) == findings(near)
  expect far.texts(css(".ranking header button")) == ["Exclude 1 undecided"]
  expect far.is_visible("Some of what you excluded is off the map.")
}

// Most of the fixes are from a distant office, so they'd move the middle of the map. The first two
// bounds cut through a leap and through the den.
test "the fixes inside are checked and drawn as though the others had never been pasted" {
  set_time_limit(120s)
  (start, end) = each(
    ("2026-05-09 22:00", "2026-05-28 23:00"),
    ("2026-05-04 00:00", "2026-05-22 00:00"),
    ("2026-05-06 00:00", "2026-05-12 00:00"),
  )
  lines = "2026-04-01 00:00,-33.9,18.4,5\n".repeat(300).lines() + sample.text.lines()[1..]
  inside = lines.map(line => if start <= line[..16] <= end { line } else { "" })
  heading = sample.text.lines()[0]
  whole = open_with("{heading}\n{lines.join("\n")}")
  start_at(whole, start)
  end_at(whole, end)
  expect findings(whole) == findings(open_with("{heading}\n{inside.join("\n")}", browser: "other"))
}
