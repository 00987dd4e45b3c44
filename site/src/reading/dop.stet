// Finds and reads the dilution of precision that a collar reports with each fix.
// A no-break space counts as a space here, since it would hide a DOP with no sign.
import unicode

pub fn dop_column(heading: [Text]) -> Size? {
  heading.find_where(name => unicode.trim(name).lower_ascii().ends_with("dop"))
}

// Accepts a decimal comma.
pub fn read_dop(text: Str) -> F64? { unicode.trim(text).replace(",", ".").to_float() }
