// Finds and reads the dilution of precision that a collar reports with each fix.

pub fn dop_column(heading: [Text]) -> Size? {
  heading.find_where(name => name.trim().lower_ascii().ends_with("dop"))
}

// Accepts a decimal comma.
pub fn read_dop(text: Str) -> F64? { text.trim().replace(",", ".").to_float() }
