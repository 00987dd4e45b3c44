// Reads a date and a time of day, in the forms that collars and spreadsheets write.
import time
import zone
import ./names { may_be_letter }

const date_marks = ascii_set("-/.")

// How to read a date such as 03/04/2026. One that begins with its year needs no such choice.
pub table DateOrder | label: Str {
  day_first         | "Day, month, year"
  month_first       | "Month, day, year"
}

// A time with no offset is taken as UTC. A date alone is refused, since calling it midnight would
// invent speeds and repeated times.
pub fn read_time(text: Str, order: DateOrder) -> Moment? {
  spaced = spaced_out(text)
  (date_text, some(clock_text)) = spaced.trim().cut(' ') else return none
  stamp = "{try read_date(date_text, order)}T{try iso_clock(clock_text.trim())}"
  parsed = try zone.parse_iso8601(stamp)
  if parsed.offset is none { zone.parse_iso8601("{stamp}Z")?.moment() } else { parsed.moment() }
}

// The text is a date, with or without its time of day.
pub fn depends_on_order(text: Str) -> Bool {
  // Most dates begin with their year, and this is asked of every line as she types.
  if text.trim().bytes.find_where(byte => not byte.is_digit()) == 4 { return false }
  spaced = spaced_out(text)
  date_text = spaced.trim().cut(' ').0
  read_date(date_text, :day_first) != read_date(date_text, :month_first)
}

// The cell is a date with no time of day, even one that can't be read, such as 0000-00-00 or
// 02-May-2026.
pub fn looks_like_date(cell: Str) -> Bool {
  // This is asked of every row between spaces, so it makes no copies.
  date = cell.cut(' ').0.bytes
  first = date.find_in(date_marks) else return false
  last = date.find_last_where(byte => date_marks.has(byte)) else return false
  if cell.has(':') or last <= first or not is_number(date[last + 1..]) { return false }
  (start, middle) = (date[..first], date[first + 1..last])
  (is_number(start) and (is_number(middle) or is_month(middle)))
    or (is_month(start) and is_number(middle))
}

// A month's name can be in any language.
fn is_month(text: [u8]) -> Bool { text.size >= 3 and text.all(byte => may_be_letter(byte)) }

fn is_number(text: [u8]) -> Bool { not text.is_empty() and text.all(byte => byte.is_digit()) }

// Whether `next` is the AM or PM of a time of day that ends `cell`.
pub fn is_half_of_day(cell: Str, next: Str) -> Bool {
  half = next.trim()
  if not (half.equals_no_case_ascii("AM") or half.equals_no_case_ascii("PM")) { return false }
  (start, some(rest)) = cell.trim().cut(':') else return false
  before_hour = start.bytes.find_last_where(byte => not byte.is_digit()) else -1
  whole_number(start[before_hour + 1..]) is some(1..=12)
    and rest.bytes.all(byte => byte is '0'..='9' | ':' | '.' | ',')
}

fn spaced_out(text: Str) -> Text {
  text.upper_ascii().replace("UTC", "").replace("GMT", "").replace("T", " ")
}

fn read_date(text: Str, order: DateOrder) -> time.Date? {
  dashed = text.replace("/", "-").replace(".", "-")
  parts = dashed.split('-').list()
  [first, second, third] = parts else return none
  (a, b, c) = (try whole_number(first), try whole_number(second), try whole_number(third))
  if first.size == 4 { return time.Date.of(a, b, c) }

  year = match third.size {
    4 => c
    2 => if c < 70 { 2000 + c } else { 1900 + c }
    else => return none
  }

  match order {
    :day_first => time.Date.of(year, b, a)
    :month_first => time.Date.of(year, a, b)
  }
}

// Respells a time such as "1:30 PM" as "13:30", and leaves any seconds or offset as they are.
fn iso_clock(text: Str) -> Text? {
  (hour_text, some(rest)) = text.cut(':') else return none
  hour = try whole_number(hour_text)
  for (suffix, start) in [("AM", 0), ("PM", 12)] {
    minutes = rest.strip_suffix(suffix) else continue
    if hour < 1 or hour > 12 { return none }
    return "{(start + hour % 12).zero_pad(2)}:{minutes.trim()}"
  }

  "{hour.zero_pad(2)}:{rest}"
}

fn whole_number(text: Str) -> Int? {
  if text.bytes.all(byte => byte.is_digit()) { text.to_int() } else { none }
}
