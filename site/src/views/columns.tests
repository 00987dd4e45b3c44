import test_tabs { BrowserTab, css, open_tab, role }
import ./steps { marks, tally }

with test_tabs

// The DOP comes first, so the guess is wrong.
fn dop_first(middle: Str) -> Text {
  """
    2026-05-02 00:00,1.2,61.4000,11.0000
    2026-05-02 04:00,2.0,61.4200,11.0000
    {middle}
    2026-05-02 12:00,1.4,61.4200,11.0400
    2026-05-02 16:00,1.1,61.4000,11.0400
    """
}

fn open_box(text: Str) -> BrowserTab {
  tab = open_tab("/")
  tab.click("Paste your data")
  tab.paste("Pasted text", text)
  tab
}

// The lists are the date's, the time of day's, the latitude's and the longitude's.
fn offered(tab: BrowserTab, list: Int) -> List<Text> {
  tab.texts(css(".choices label:nth-child({list}) option")).filter(it => it != "With the date")
}

test "a failed fix in the middle doesn't stop her from correcting the columns" {
  set_time_limit(120s)
  tab = open_box(dop_first("2026-05-02 08:00{each(",No fix", ",,,", "", `,"No fix`)}"))
  for list in 1..=4 {
    expect offered(tab, list) == ["2026-05-02 12:00", "1.4", "61.4200", "11.0400"]
  }

  tab.type(role(:field, "Latitude"), "61.4200")
  tab.type(role(:field, "Longitude"), "11.0400")
  tab.click("Check this track")
  expect tab.texts(css("h1")) == ["This range covers 4.7 km²"] and marks(tab).is_empty()
  expect tally(tab) == "4 kept, 0 excluded, 1 unreadable"
}
