// What the page tests share.
import test_tabs { BrowserTab, open_tab }

// A square on the equator with sides of 0.02°, or 2.224 km, so its area is 4.9 km². Line 4 leaps
// 0.2° east of it, which adds a triangle of 24.7 km². Line 6 is unreadable.
pub const square = """
  time,lat,lon,note
  2026-03-04 01:00,0.00,30.00,collared
  2026-03-04 02:00,0.00,30.02,
  2026-03-04 03:00,0.01,30.22,"weak, 2D"
  2026-03-04 04:00,0.02,30.02,
  battery low
  2026-03-04 05:00,0.02,30.00,
  """

pub fn open_with(text: Str) -> BrowserTab {
  tab = open_tab("/")
  tab.click("Paste your data")
  check(tab, text)
  tab
}

pub fn change_to(tab: BrowserTab, text: Str) {
  tab.click("Change data")
  check(tab, text)
}

fn check(tab: BrowserTab, text: Str) {
  tab.click("Clear")
  tab.paste("Pasted text", text)
  tab.click("Check this track")
}
