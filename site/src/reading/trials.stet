// Tries a layout, to see how well it reads. Long text is tried by an excerpt, since the guess is
// made again as she types.
import ./sheet { Layout, read_sheet }
import ./times { DateOrder }
import ./values { count_digits }

pub const top_lines = 50

// The top, and some lines from further on, since a collar may begin with days of failed fixes.
// In case those failed too, it has the line with the most digits, which is likely a sound fix.
pub fn excerpt_of(text: Str) -> Text {
  lines = text.lines()
  stride = 1 + lines.size / top_lines
  digits = lines.map(count_digits)
  fullest = digits.find(digits.max() else 0)
  var excerpt = ""
  for index, line in lines {
    if index < top_lines or index % stride == 0 or fullest == index { excerpt.add("{line}\n") }
  }

  excerpt
}

// If no row can be read and there's no heading, the commonest mark is the best.
pub fn badness(text: Str, layout: Layout) -> (Int, Bool, Int) {
  readable = DateOrder.all.sum(order => times_in(text, layout, order).size)
  marks = text.bytes.count(byte => layout.separator.mark() is some(mark) and byte == mark)
  (-readable, layout.heading_line is none, -marks)
}

pub fn times_in(text: Str, layout: Layout, date_order: DateOrder) -> List<Moment> {
  read_sheet(text, Layout { ..layout, date_order }).track().map(fix => fix.time)
}
