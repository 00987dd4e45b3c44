// Reads a latitude or a longitude in decimal degrees.

pub table Axis | limit: F64 | positive: Str | negative: Str {
  latitude     | 90.0       | "N"           | "S"
  longitude    | 180.0      | "E"           | "W"
}

pub fn axis_of_letter(word: Str) -> Axis? {
  if word.size != 1 { return none }
  Axis.all.first_where(axis => {
    word.equals_no_case_ascii(axis.positive) or word.equals_no_case_ascii(axis.negative)
  })
}

// Accepts a decimal comma, a degree sign, and a compass letter in place of a sign.
pub fn read_degrees(text: Str, axis: Axis) -> F64? {
  claim if result is some(found) { -axis.limit <= found <= axis.limit }
  claim if text.trim().is_empty() { result is none }

  plain = text.upper_ascii().replace(",", ".").replace("°", " ").replace("−", "-")
  degrees = try signed(plain.trim(), axis)
  if -axis.limit <= degrees <= axis.limit { degrees } else { none }
}

fn signed(text: Str, axis: Axis) -> F64? {
  for (letter, sign) in [(axis.positive, 1.0), (axis.negative, -1.0)] {
    number = text.strip_suffix(letter) else text.strip_prefix(letter) else continue
    size = try number.trim().to_float()
    return if size < 0.0 { none } else { sign * size }
  }

  text.to_float()
}

// Three decimals of a degree are about 100 m. A collar's other readings seldom have so many.
pub fn is_precise(text: Str) -> Bool {
  number = text.replace(",", ".")
  number.cut('.').1 is some(fraction) and fraction.bytes.count(byte => byte.is_digit()) >= 3
}
