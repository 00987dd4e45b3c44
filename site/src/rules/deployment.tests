fn bound(text: Str) -> Bound? {
  if text.is_empty() { none } else { Bound.read(text) else panic("it's a bound") }
}

fn side(start: Str, end: Str, stamp: Str) -> Side {
  deployment = Deployment.between(bound(start), bound(end)) else panic("they're in order")
  deployment.side_of(time.parse("{stamp}Z") else panic("it's a time"))
}

test side {
  "2026-05-02 16:00", "", "2026-05-02 15:59:59.999999" => :before
  "2026-05-02 16:00", "", "2026-05-02 16:00:00"        => :inside
  "2026-05-02", "", "2026-05-01 23:59:59.999999"       => :before
  "2026-05-02", "", "2026-05-02 00:00:00"              => :inside
  "2026-05-02", "", "9999-12-31 23:59:59"              => :inside
  "", "2026-05-03", "2026-05-03 23:59:59.999999"       => :inside
  "", "2026-05-03", "2026-05-04 00:00:00"              => :after
  "", "2026-05-03 23:59", "2026-05-03 23:59:00"        => :inside
  "", "2026-05-03 23:59", "2026-05-03 23:59:30"        => :after
  "", "9999-12-31", "9999-12-31 23:59:59"              => :inside
  "", "1969-12-31", "1970-01-01 00:00:00"              => :after
}

fn is_accepted(start: Str, end: Str) -> Bool {
  Deployment.between(bound(start), bound(end)) is not none
}

test is_accepted {
  "2026-05-03", "2026-05-03"                => true
  "2026-05-03 23:59:59", "2026-05-03"       => true
  "2026-05-03", "2026-05-03 00:00"          => true
  "2026-05-03 04:00", "2026-05-03 04:00:00" => true
  "2026-05-03 04:00:01", "2026-05-03 04:00" => false
  "2026-05-04", "2026-05-03"                => false
}

fn respelled(text: Str) -> Text { Bound.read(text)?.written() else "refused" }

test respelled {
  " 2026-05-02 "            => "2026-05-02"
  "2026-05-02  16:00"       => "2026-05-02 16:00"
  "2026-05-02 00:00:00"     => "2026-05-02 00:00"
  "2026-05-02 16:00:30"     => "2026-05-02 16:00:30"
  "2026-05-02 16:00:00.250" => "2026-05-02 16:00:00.25"
}

test "anything but a UTC time or a date, with its year first, is refused" {
  text = each(
    "",
    "soon",
    "16:00",
    "2026-05",
    "2026-02-30",
    "03/05/2026",
    "03/05/2026 16:00",
    "26-05-02",
    "2026-05-02 16",
    "2026-05-02 24:00",
    "2026-05-02 16:60",
    "2026-05-02 04:00 PM",
    "2026-05-02 16:00+02:00",
    "2026-05-02 16:00:00+02:00",
    "2026-05-02T16:00",
  )
  expect respelled(text) == "refused"
}

// Every time that a fix can have, which is from year 0 to year 9999.
type Micros = Int where -62_167_219_200_000_000 <= it <= 253_402_300_799_999_999

test "a bound is exactly the same once it has been shown, or saved" (micros: Micros) {
  moment = Moment.checked_from_micros(micros) else panic("it's in range")
  chosen = each(Bound.instant(moment), :day(time.date(moment)))
  expect Bound.read(chosen.written()) == chosen
  deployment = Deployment.between(chosen, chosen) else panic("they're in order")
  expect json.try_decode<Deployment>(json.encode(deployment)) == deployment
  expect deployment.side_of(moment) == :inside
}
