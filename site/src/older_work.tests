import ./reading/cells { Separator }

// Splitting at spaces counted a column for each word of a heading, and only one for a date and its
// time of day. So the saved columns can be off either way.
test "however spaces had miscounted the saved columns, they are mended" {
  (heading, latitude) = each(
    ("", 1),
    ("UTC_Date,UTC_Time,lat,lon,DOP,volts\n", 2),
    ("UTC Date,UTC_Time,lat,lon,DOP,volts\n", 3),
    ("UTC Date,UTC Time,lat,lon,DOP,volts\n", 4),
    ("date,time,lat,lon,DOP,volts\n", 1),
  )
  var rows: List<Text> = [
    "2026-05-04,00:00,61.420,11.050,1.2,3.612", "2026-05-04,02:00,61.430,11.070,1.4,3.611",
  ]
  rows.insert(each(0, 2), "2026-05-04,01:00,{each(",", ",11.060")},25.0,3.612")
  text = (heading + rows.join("\n")).replace(",", "\t")
  heading_line = if heading.is_empty() { none } else { 1 }
  saved = Layout { separator: :spaces, heading_line, latitude, longitude: latitude + 1 }
  expect with_true_separator(text, saved) == guess_layout(text)
}

test "a saved position that moves to other columns keeps the order that she gave it" {
  text = "Lynx 1\t2026-05-04 00:00\t11.050\t61.420\t1.2"
  (latitude, longitude) = each((3, 4), (4, 3))
  expect with_true_separator(text, Layout { separator: :spaces, time: 2, latitude, longitude })
    == Layout { separator: :tab, time: 1, latitude: latitude - 1, longitude: longitude - 1 }
}

test "a saved layout with the right separator is left as she corrected it" {
  (separator, mark) = each((Separator.spaces, " "), (Separator.tab, "\t"))
  saved = Layout { separator, latitude: 3, longitude: 1, date_order: :month_first }
  expect with_true_separator("3/4/2026 8:00,1.5,2.5,3".replace(",", mark), saved) == saved
}

test "saved columns stay as they are if just some rows had a letter glued on" {
  text = """
    time HDOP mortality lat lon volts
    2026-05-02 00:00 1.2 N 61.400 11.000 3.612
    2026-05-02 04:00 1.2 Y 61.420 11.000 3.612
    """
  saved = Layout { separator: :spaces, heading_line: 1, latitude: 3, longitude: 4 }
  expect with_unglued_columns(text, saved) == saved
}

test "a saved finding loses its twin's line, and nothing else changes" {
  (cited, lasting) = each(
    ("same time and place as line 7.", "same time and place as another fix."),
    ("same time as line 15, but 2.8 km away.", "same time as another fix, but 2.8 km away."),
    ("the collar reported 9.5.", "the collar reported 9.5."),
    ("", ""),
  )
  [saved, repaired] = [cited, lasting].map(finding => {
    var decisions = Decisions {}
    decisions.decide(3, :exclude, finding)
    decisions.explain(3, "The same as line 2")
    decisions
  }) else panic("there are two")

  expect repaired_decisions(saved) == repaired
}
