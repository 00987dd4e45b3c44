fn shown(text: Str, order: DateOrder = :day_first) -> Text {
  moment = read_time(text, order) else return "unreadable"
  time.format_ms(moment)
}

test "the usual spellings of one moment all agree" {
  text = each(
    "2026-03-04T08:05:00Z",
    "2026-03-04 08:05",
    " 2026/3/4  8:05:00.000 ",
    "2026.03.04 08:05 UTC",
    "2026-03-04T10:05:00+02:00",
    "2026-03-04 03:05:00 -0500",
    "04.03.2026 08:05",
    "4/3/26 8:05 am",
  )
  expect shown(text) == "2026-03-04T08:05:00.000Z"
}

test "the order of day and month matters only when the year comes last" {
  expect shown("04/03/2026 08:05", order: :month_first) == "2026-04-03T08:05:00.000Z"
  expect shown("2026-03-04 08:05", order: :month_first) == "2026-03-04T08:05:00.000Z"
}

test "twelve o'clock is midnight in the morning and noon in the afternoon" {
  expect shown("2026-03-04 12:10 AM") == "2026-03-04T00:10:00.000Z"
  expect shown("2026-03-04 12:10 PM") == "2026-03-04T12:10:00.000Z"
  expect shown("2026-03-04 1:10:30 PM") == "2026-03-04T13:10:30.000Z"
}

test "a time that's partial or can't exist is refused" {
  text = each(
    "",
    "2026-03-04",
    "08:05",
    "2026-02-30 08:00",
    "2026-03-04 25:00",
    "2026-03-04 13:00 PM",
    "61.5 10.2",
  )
  expect shown(text) == "unreadable"
}

test "a date needn't be readable to keep its time of day, but a number isn't one" {
  expect looks_like_date(
    each("2026-05-02", "2.5.26", "0000-00-00", "02-May-2026", "May/2/26", "5/2/2026 UTC")
  )
  expect not looks_like_date(each("-11.05", "1.2e-3", "F-1-2", "2026-05-02 08:00", "9.5", "N"))
}
