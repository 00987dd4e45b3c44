import test_tabs { BrowserTab, css, open_tab }
import ./views/steps { limit_dop, open_with, square, start_at, tally }

with test_tabs

// The sample's areas in these tests were worked out separately, by gift wrapping on a sphere.
test "the page opens on the sample, and says what its doubtful fixes do" {
  tab = open_tab("/")
  expect tab.texts(css("h1")) == ["5 doubtful fixes stretch this range from 73.7 to 246.4 km²"]
  expect tab.has_text(css(".headline"), "262 fixes from 4 May 2026 to 28 May 2026")
}

const readme_bytes: [u8] = embed "../../README.md"

// The text of README.md's fenced block with this number, counting from 0.
fn readme_block(number: Int) -> Text {
  block = readme_bytes.utf8_lossy().split_text("```").list()[2 * number + 1].replace("\n   ", "\n")
  "{block.trim()}\n"
}

fn expect_readme_headline(tab: BrowserTab, headline: Str) {
  expect tab.texts(css("h1")) == [headline]
  expect readme_bytes.contains("headline says \"{headline}\"")
}

test "the example in README.md runs as it's shown" {
  tab = open_with(readme_block(0))
  expect_readme_headline(tab, "This range covers 11.8 km²")
  limit_dop(tab, "5")
  expect_readme_headline(tab, "1 doubtful fix stretches this range from 4.7 to 11.8 km²")
  tab.click("Exclude 1 undecided")
  expect_readme_headline(tab, "This range covers 4.7 km², down from 11.8 as pasted")
  tab.click("Copy out")
  tab.click("Copy")
  expect tab.copied() == readme_block(1)
}

test "the page fits a phone" {
  tab = open_tab("/")
  tab.resize(360, 740)
  expect not tab.overflows_horizontally(css("html"))
  added = tab.bounding_box(css(".ranking li:first-child .added"))
  expect added.width > 80.0 and not added.overlaps(tab.bounding_box("Keep line 74"))
}

test "clicking and typing at random breaks nothing" {
  set_time_limit(120s)
  open_with(square).run_random_steps(80)
}

// The animal circles at a radius of 0.1°, which encloses π × 11.12², or 388.4 km². It also wanders
// in toward the middle.
fn hourly_download(count: Int) -> Text {
  var text = "time,lat,lon,DOP\n"
  for i in 0..count {
    time = Moment.checked_from_ms(1_700_000_000_000 + i * 3_600_000) else panic("it's in range")
    radius = if i % 500 == 250 {
      0.9
    } else if i < 800 {
      0.1
    } else {
      0.1 * F64(count + 800 - i) / F64(count)
    }

    angle = F64(i).to_radians()
    text.add(
      "{time},{(radius * angle.sin()).to_fixed(6)},{(30.0 + radius * angle.cos()).to_fixed(6)},{1 + i % 10}\n"
    )
  }

  text
}

test "two years of hourly fixes can be checked and cleaned" {
  set_time_limit(180s)
  tab = open_with(hourly_download(17_500))
  tab.click("Exclude 35 undecided")
  tab.type("Top speed slider", "11")
  expect tab.has_text(css("h1"), "This range covers 388.4 km²")
  tab.click("Copy out")
  tab.click("Kept only (17,465)")
  tab.click("Copy")
  expect tab.copied()?.lines().size == 17_466

  // This is the time of the 501st fix, and one of those before it was already excluded.
  tab.click("Close")
  start_at(tab, "2023-12-05 18:13:20")
  expect tally(tab) == "16,966 kept, 534 excluded, 0 unreadable"

  // A tenth of the 17,000 that are inside have a DOP of 10. At this speed, 34 of those are the
  // neighbors of a leap.
  limit_dop(tab, "9")
  tab.click("Exclude 1666 undecided")
  expect tally(tab) == "15,300 kept, 2,200 excluded, 0 unreadable"
}
