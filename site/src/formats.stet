// How quantities and times are written. Times are always in UTC.
import time
import ./rules/fixes { Place }

pub fn area(square_km: F64) -> Text { "{area_number(square_km)} km²" }

pub fn area_number(square_km: F64) -> Text {
  if square_km == 0.0 or square_km >= 1000.0 { return whole(square_km) }
  if square_km < 0.001 { return "under 0.001" }
  square_km.to_fixed(if square_km < 1.0 { 3 } else { 1 })
}

pub fn distance(meters: F64) -> Text {
  if meters < 999.5 { "{whole(meters)} m" } else { "{rounded(meters / 1000.0)} km" }
}

pub fn speed(km_an_hour: F64) -> Text { "{rounded(km_an_hour)} km/h" }

pub fn span(hours: F64) -> Text {
  if rounded(hours) == "1" { return "1 hour" }
  if hours < 72.0 { "{rounded(hours)} hours" } else { "{rounded(hours / 24.0)} days" }
}

pub fn day(moment: Moment) -> Text {
  date = time.date(moment)
  "{date.day} {time.month_names[date.month - 1][..3]}"
}

pub fn day_and_year(moment: Moment) -> Text { "{day(moment)} {time.date(moment).year}" }

pub fn instant(moment: Moment) -> Text {
  clock = time.time_of_day(moment)
  seconds = if clock.second == 0 { "" } else { ":{clock.second.zero_pad(2)}" }
  "{day_and_year(moment)}, {clock.hour.zero_pad(2)}:{clock.minute.zero_pad(2)}{seconds}"
}

pub fn place(at: Place) -> Text {
  north = "{at.latitude.abs().to_fixed(5)}° {if at.latitude < 0.0 { "S" } else { "N" }}"
  "{north}, {at.longitude.abs().to_fixed(5)}° {if at.longitude < 0.0 { "W" } else { "E" }}"
}

fn whole(number: F64) -> Text { number.round().to_int_clamped().with_commas() }

// One decimal, unless that's a zero or the number is large.
fn rounded(number: F64) -> Text {
  text = number.to_fixed(1)
  if number >= 100.0 or text.ends_with(".0") { whole(number) } else { text }
}
