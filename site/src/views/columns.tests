// How she corrects the guess at the columns, and how long her corrections last.
import test_tabs { BrowserTab, css, role }
import ../reading/sheet { read_sheet }
import ./steps {
  change_to, copy_text, expect_usual_answer, limit_dop, marks, open_paste_box, open_with, tally,
}

with test_tabs

// The DOP comes first, so the guess is wrong.
fn dop_first(middle: Str) -> Text {
  """
    2026-05-02 00:00,1.2,61.4000,11.0000
    2026-05-02 04:00,2.0,61.4200,11.0000
    {middle}
    2026-05-02 12:00,1.4,61.4200,11.0400
    2026-05-02 16:00,1.1,61.4000,11.0400
    """
}

// The lists are the date's, the time of day's, the latitude's and the longitude's.
fn offered(tab: BrowserTab, list: Int) -> List<Text> {
  tab.texts(css(".choices label:nth-child({list}) option")).filter(it => it != "With the date")
}

test "a failed fix in the middle doesn't stop her from correcting the columns" {
  set_time_limit(120s)
  tab = open_paste_box(dop_first("2026-05-02 08:00{each(",No fix", ",,,", "", `,"No fix`)}"))
  for list in 1..=4 {
    expect offered(tab, list) == ["2026-05-02 12:00", "1.4", "61.4200", "11.0400"]
  }

  tab.type(role(:field, "Latitude"), "61.4200")
  tab.type(role(:field, "Longitude"), "11.0400")
  tab.click("Check this track")
  expect tab.texts(css("h1")) == ["This range covers 4.7 km²"] and marks(tab).is_empty()
  expect tally(tab) == "4 kept, 0 excluded, 1 unreadable"
}

// After its time, a row has a position if it's sound, and then some readings or empty cells.
data Drawn { is_sound: Bool, readings: List<Bool> }

// No two columns hold the same value.
fn drawn_cells(row: Drawn, number: Int) -> List<Text> {
  var cells: List<Text> = ["2026-05-02 08:00:{(number % 60).zero_pad(2)}"]
  if row.is_sound { cells.extend(["61.{number}", "11.{number}"]) }
  for is_filled in row.readings {
    cells.push(if is_filled { "r{number}c{cells.size}" } else { "" })
  }

  cells
}

test "with no heading, every column is offered by a value of its own, wherever fixes failed" (
  rows: List<Drawn>,
) {
  cells = List.filled_by(rows.size, number => drawn_cells(rows[number], number))
  names = column_names(read_sheet(cells.map(it => it.join(",")).join("\n"), Layout {}), Layout {})
  width = cells.map(it => it.size).max() else 0
  expect names.size == max(width, 3)
  for column in 0..width {
    holders = cells.filter(it => it.get(column) is some(cell) and cell != "")
    readable = holders.filter(it => it.get(1) is some(cell) and cell.starts_with("61."))
    if holders.is_empty() {
      expect names[column] == "Column {column + 1}"
    } else {
      expect (if readable.is_empty() { holders } else { readable }).any(
        it => it[column] == names[column]
      )
    }
  }
}

test "between spaces, a column that she chooses stays chosen though letters come and go" {
  tab = open_paste_box("1.2 {each("N", "E", "7")} 61.4000 S 11.0000 W N 2026-05-02 00:00")
  choices = [("Latitude", "61.4000"), ("Longitude", "11.0000")]
  for (field, value) in if each(false, true) { choices.reversed() } else { choices[..] } {
    listed = offered(tab, 3).first_where(it => it.starts_with(value)) else panic("it isn't offered")
    tab.type(role(:field, field), listed)
  }

  expect tab.has_text(css(".preview"), "2 May 2026, 00:00 UTC, at 61.40000° S, 11.00000° W.")
}

test "a time of day that's far from its date can be chosen, and is still chosen after a reload" {
  tab = open_paste_box("""
    date,lat,lon,HDOP,clock
    2026-05-02,61.4000,11.0000,1.2,00:00
    2026-05-02,61.4200,11.0000,2.0,04:00
    2026-05-02,61.4800,11.0200,9.5,08:00
    2026-05-02,61.4200,11.0400,1.4,12:00
    2026-05-02,61.4000,11.0400,1.1,16:00
    """)
  expect tab.texts(css(".preview"))
    == ["No row can be read yet. Line 2: No readable date and time."]
  tab.type(role(:field, "Time of day"), "clock")
  expect tab.has_text(css(".preview"), "5 of 5 rows can be read.")
  tab.click("Check this track")
  limit_dop(tab, "5")
  tab.reload()
  expect_usual_answer(tab)
  expect copy_text(tab, part: "Kept only").lines()[1]
    == "2026-05-02,61.4000,11.0000,1.2,00:00,2,kept,,"
}

test "she can correct the columns and the order of dates, and go on editing" {
  tab = open_paste_box("")
  tab.type("Pasted text", "3/4/2026 8:00,-10.5,61.5")
  tab.type(role(:field, "Latitude"), "61.5")
  tab.type(role(:field, "Longitude"), "-10.5")
  tab.type("Date order", "Month, day, year")
  expect tab.has_text(css(".preview"), "4 Mar 2026, 08:00 UTC, at 61.50000° N, 10.50000° W.")
  tab.type("Pasted text", "3/4/2026 9:00,-10.5,61.5")
  expect tab.has_text(css(".preview"), "4 Mar 2026, 09:00 UTC, at 61.50000° N, 10.50000° W.")
}

test "her corrections to the columns follow a longer download" {
  tab = open_with("2026-03-04 8:00,-10.5,61.5")
  tab.click("Change data")
  tab.type(role(:field, "Latitude"), "61.5")
  tab.type(role(:field, "Longitude"), "-10.5")
  tab.click("Check this track")
  change_to(tab, "2026-03-04 8:00,-10.5,61.5\n2026-03-04 9:00,-10.5,61.5")
  tab.click("Change data")
  expect tab.has_text(css(".preview"), "at 61.50000° N, 10.50000° W.")
}

test "whatever she corrected, and however more rows arrive, her first row is read as it was" {
  set_time_limit(120s)
  first = "3/4/2026 8:00,-10.5,61.5,1.5,7/4/2026 8:00"
  tab = open_with(first)
  tab.click("Change data")
  (field, choice) = each(
    ("Date", "7/4/2026 8:00"),
    ("Latitude", "1.5"),
    ("Longitude", "1.5"),
    ("Date order", "Month, day, year"),
  )
  tab.type(role(:field, field), choice)
  preview = tab.texts(css(".preview"))[0]
  tab.click("Check this track")
  tab.click("Change data")
  if each(false, true) { tab.click("Clear") }
  tab.type("Pasted text", "{first}\n{first.replace("8:00", "9:00")}")
  expect tab.texts(css(".preview")) == [preview.replace("1 of 1 row", "2 of 2 rows")]

  // Another collar's text is guessed afresh.
  tab.click("Clear")
  tab.type("Pasted text", first.replace("8:00", "6:00"))
  expect tab.has_text(css(".preview"), "3 Apr 2026, 06:00 UTC, at 10.50000° S, 61.50000° E.")
}
