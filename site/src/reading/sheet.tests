fn reading_of(line: Str) -> Reading {
  read_sheet("time,lat,lon\n{line}", Layout { heading_line: 1 }).rows[0].reading
}

test "each kind of bad row says what's wrong with it" {
  expect reading_of(`2026-03-04 08:00,"61,10`) == :unreadable(:stray_quote)
  expect reading_of("2026-03-04 08:00,61") == :unreadable(:too_few_cells)
  expect reading_of("2026-03-04 08:00,61,5,10,3") == :unreadable(:too_many_cells)
  expect reading_of("battery low") == :unreadable(:bad_time)
  expect reading_of("2026-03-04 08:00,{each(",", "0,0.0", "NA,NA")}") == :unreadable(:no_position)
  expect reading_of("2026-03-04 08:00,91,10") == :unreadable(:bad_latitude)
  expect reading_of("2026-03-04 08:00,61,") == :unreadable(:bad_longitude)
}

test "the equator and a trailing comma are fine" {
  expect reading_of("2026-03-04 08:00,0,10,") is :fix(_)
}

fn dops_of(text: Str, separator: Separator) -> List<F64?> {
  read_sheet(text, Layout { separator, heading_line: 1 }).track().map(fix => fix.dop)
}

test "a DOP that's empty, missing or not a number leaves its row readable" {
  rows = [",9.5,3", `,"9,5",3`, ",,3", "", ",n/a,3"].map(it => "2026-03-04 08:00,61,10{it}")
  expect dops_of("time,lat,lon,HDOP,VDOP\n{rows.join("\n")}", :comma)
    == [9.5, 9.5, none, none, none]
}

test "between spaces, a reading that may have moved isn't taken for the DOP" {
  rows = ["9,5 25", "25"].map(it => "2026-03-04 08:00 61,420 10,050 {it}")
  expect dops_of("time lat lon DOP temp\n{rows.join("\n")}", :spaces) == [9.5, none]
}

test "a stray quote doesn't swallow the rows after it" {
  sheet = read_sheet("\"oops\n2026-03-04 08:00,61,10\nend\"", Layout {})
  expect sheet.rows.size == 3
  expect sheet.track().map(fix => fix.line) == [2]
}

test "rows keep their lines and their text, and the track is in order of time" {
  sheet = read_sheet("2026-03-04 09:00, 61.5 ,10\r\n\r\n2026-03-04 08:00,62,-11\r\n", Layout {})
  expect sheet.rows[0].text == "2026-03-04 09:00, 61.5 ,10"
  expect sheet.track().map(fix => (fix.line, fix.place.latitude, fix.place.longitude))
    == [(3, 62.0, -11.0), (1, 61.5, 10.0)]
}

test "rows that share a time are all in the track, in the order of their lines" {
  text = [9, 8, 9, 8, 8].map(hour => "2026-03-04 {hour}:00,61,10").join("\n")
  expect read_sheet(text, Layout {}).track().map(fix => fix.line) == [2, 4, 5, 1, 3]
}

test "spaces separate cells, apart from those inside a time or a coordinate" {
  expect split_cells("4/3/2026  8:00 PM 61.5 N 10 W", Layout { separator: :spaces })
    == some(["4/3/2026 8:00 PM", "61.5 N", "10 W"])
}

test "a line with a tab between its values is split only at its tabs" {
  expect split_cells("4/3/2026  8:00 PM 61.5 N\t10 W", Layout { separator: :spaces })
    == some(["4/3/2026  8:00 PM 61.5 N", "10 W"])
  expect split_cells("\ta b\t\tc\t", Layout { separator: :spaces })
    == some(["", "a b", "", "c", ""])
}

test "any text at all gives a row for each line that isn't blank, or has empty cells" (
  text: Text,
  separator: Separator,
) {
  rows = read_sheet(text, Layout { separator }).rows
  expect rows.size
    == text.lines().count(line => not line.is_blank() or (separator == :tab and line.has('\t')))
}

type Hour = Int where 0 <= it <= 23

// The time in a row that has these cells from its time of day on, however the row is laid out.
fn time_with(cells: [Text], separator: Separator, is_date_apart: Bool) -> Moment? {
  gap = "{Char(separator.mark() else '\t')}"
  text = "61{gap}10{gap}2026-03-04{if is_date_apart { gap } else { " " }}{cells.join(gap)}"
  clock: Size? = if is_date_apart { 3 } else { none }
  read_sheet(text, Layout { separator, latitude: 0, longitude: 1, time: 2, clock }).rows[0]
    .fix()?.time
}

test "any time reads the same with AM or PM in the next cell as on a 24-hour clock" (
  separator: Separator,
  is_date_apart: Bool,
  is_padded: Bool,
) {
  (pad, digits) = if is_padded { (" ", 2) } else { ("", 1) }
  for hour in 0..24 {
    for rest in [":05", ":05:30", ":05:30.25"] {
      right = time_with(["{hour}{rest}"], separator, is_date_apart) else panic("it's a time")
      clock = "{pad}{((hour + 11) % 12 + 1).zero_pad(digits)}{rest}{pad}"
      for half in if hour < 12 { ["AM", "am", "Am"] } else { ["PM", "pm", "Pm"] } {
        expect time_with([clock, "{pad}{half}{pad}"], separator, is_date_apart) == right
      }
    }
  }
}

test "no other time is changed by the cells after it" (
  hour: Hour,
  separator: Separator,
  is_date_apart: Bool,
) {
  for ending in ["", "Z", " UTC", " gmt", "+02:00", " -0500", " AM", "pm"] {
    clock = "{hour}:05{ending}"
    alone = time_with([clock], separator, is_date_apart)
    for next in ["AM", "PM", "", "PM fix", "p.m."] {
      if next is "AM" | "PM" and 1 <= hour <= 12 and ending == "" { continue }
      expect time_with([clock, next, "PM"], separator, is_date_apart) == alone
    }
  }
}

test "a column of AM and PM still counts once if she chose it as the time of day" {
  sheet = read_sheet("2026-03-04 7:00,PM,61,10", Layout { clock: 1, latitude: 2, longitude: 3 })
  expect sheet.track().map(fix => "{fix.time}") == ["2026-03-04T19:00:00.000Z"]
}
