// Guesses how pasted text is laid out. The guess is shown, and can be corrected, before it's used.
import unicode
import ./cells { Separator, split_cells }
import ./names { is_plain_name, named_position }
import ./sheet { Layout, Row, is_missing, read_sheet }
import ./times { DateOrder, depends_on_order }
import ./values { has_time, layout_by_values, likely_cells, with_time }

pub const top_lines = 50

pub fn guess_layout(text: Str) -> Layout {
  excerpt = excerpt_of(text)
  candidates = separators_of(excerpt).map(separator => layout_with(excerpt, separator))
  var best = copy candidates.min_by(layout => badness(excerpt, layout)) else Layout {}
  if date_order_matters(text, best) { best.date_order = likelier_order(text, best) }
  if best.heading_line is not none { return best }

  line = heading_above_first_fix(text, best) else return best
  names = split_cells(text.lines()[line - 1], best) else panic("it was split before")
  (latitude, longitude) = named_position(names) else (best.latitude, best.longitude)
  Layout { ..best, heading_line: line, latitude, longitude }
}

// She can't choose the heading, so one that a saved or corrected layout lacks is sought again.
pub fn with_heading(text: Str, layout: Layout) -> Layout {
  if layout.heading_line is not none { return layout }
  Layout { ..layout, heading_line: heading_above_first_fix(text, layout) }
}

// The nearest line that has a name over each of the first fix's values.
fn heading_above_first_fix(text: Str, layout: Layout) -> Int? {
  row = try first_readable_row(text, layout)
  values = try split_cells(row.text, layout)
  index = try text.lines()[..row.line - 1].find_last_where(line => {
    names = split_cells(line, layout) else return false

    // Between spaces, a long title would make the fix a short row, which may be unreadable.
    names_each_value(names, values)
      and read_sheet("{line}\n{row.text}", Layout { ..layout, heading_line: 1 }).track().size == 1
  })

  index + 1
}

// The top lines have the same numbers in the excerpt, which usually saves reading the rest.
fn first_readable_row(text: Str, layout: Layout) -> Row? {
  early = read_sheet(excerpt_of(text), layout).rows.first_where(row => row.fix() is not none)
  if early is some(row) and row.line <= top_lines { return row }
  read_sheet(text, layout).rows.first_where(row => row.fix() is not none)
}

fn names_each_value(names: [Text], values: [Text]) -> Bool {
  for column, value in values {
    if not value.is_blank() and not is_name(names.get(column) else "") { return false }
  }

  true
}

// A failed fix may have "NA" in every cell.
fn is_name(cell: Str) -> Bool {
  unicode.trim(cell).chars.list().first() is some(first)
    and unicode.is_letter(first)
    and not is_missing(cell)
}

// What she corrected in the earlier text's layout holds for this text too, if they share a fix.
pub fn guess_as_corrected(text: Str, earlier: Str, hers: Layout) -> Layout {
  guess = guess_layout(text)
  uncorrected = guess_layout(earlier)
  if hers == uncorrected or hers.separator != guess.separator { return guess }
  var lines = Set<Text>()
  for line in text.lines() { lines.add(line) }
  if not read_sheet(earlier, hers).rows.any(row => row.fix() is not none and lines.has(row.text)) {
    return guess
  }

  // More days may settle an order that was only guessed.
  date_order = if hers.date_order == uncorrected.date_order {
    guess.date_order
  } else {
    hers.date_order
  }

  with_heading(text, Layout { ..hers, heading_line: guess.heading_line, date_order })
}

// The top, and some lines from further on, since a collar may begin with days of failed fixes.
// In case those failed too, it has the line with the most digits, which is likely a sound fix.
pub fn excerpt_of(text: Str) -> Text {
  lines = text.lines()
  stride = 1 + lines.size / top_lines
  digits = lines.map(count_digits)
  fullest = digits.find(digits.max() else 0)
  var excerpt = ""
  for index, line in lines {
    if index < top_lines or index % stride == 0 or fullest == index { excerpt.add("{line}\n") }
  }

  excerpt
}

// Spaces are ruled out if most rows have a mark between their cells. They would move those cells to
// other columns, and could then beat the mark by giving a position to each failed fix.
fn separators_of(text: Str) -> List<Separator> {
  marks = Separator.all.filter(separator => separator != :spaces)
  var marked = 0, spaced = 0
  for line in text.lines() {
    if marks.any(mark => looks_like_row(line, mark)) {
      marked += 1
    } else if looks_like_row(line, :spaces) {
      spaced += 1
    }
  }

  if marked > spaced { marks } else { Separator.all }
}

// A row has a time and room for a position, even if it's a failed fix. Cutting at decimal commas
// leaves no such room, but cells with parts of two numbers, such as "420 11".
fn looks_like_row(line: Str, separator: Separator) -> Bool {
  cells = likely_cells(line, separator)
  has_time(cells) and cells.count(cell => cell.words().list().count(has_digit) <= 1) >= 2
}

fn count_digits(text: Str) -> Int { text.bytes.count(byte => byte.is_digit()) }

fn has_digit(text: Str) -> Bool { count_digits(text) > 0 }

// If no row can be read and there's no heading, the commonest mark is the best.
pub fn badness(text: Str, layout: Layout) -> (Int, Bool, Int) {
  readable = DateOrder.all.sum(order => times_in(text, layout, order).size)
  marks = text.bytes.count(byte => layout.separator.mark() is some(mark) and byte == mark)
  (-readable, layout.heading_line is none, -marks)
}

fn layout_with(text: Str, separator: Separator) -> Layout {
  rows = text.lines().map(line => likely_cells(line, separator))
  var headed = List<(Layout, Bool)>()
  for index, cells in rows[..min(rows.size, top_lines)] {
    (latitude, longitude) = named_position(cells) else continue
    if has_time(cells) { continue }
    layout = with_time(text, Layout { separator, heading_line: index + 1, latitude, longitude })
    headed.push((layout, is_plain_name(cells[latitude], :latitude)))
  }

  // A note above the heading may mention the coordinates too.
  if headed.min_by(((layout, is_plain)) => (badness(text, layout), not is_plain)) is some(best) {
    return best.0
  }

  layout = layout_by_values(text, rows, separator)
  Layout { ..layout, heading_line: if begins_with_heading(text, layout) { 1 } else { none } }
}

// A heading in another language has a cell for each column, and no numbers. So may a failed fix,
// but that has nothing in the columns of the time and the position.
fn begins_with_heading(text: Str, layout: Layout) -> Bool {
  [top, next, ..] = text.lines() else return false
  (some(first), some(second)) =
    (split_cells(top, layout), split_cells(next, layout)) else return false
  needed = [layout.time, layout.latitude, layout.longitude]
  first.size >= 3
    and first.size == second.size
    and not has_digit(first.join(""))
    and needed.any(column => first.get(column) is some(name) and not is_missing(name))
}

// Whether the order of day and month makes any difference to this text.
pub fn date_order_matters(text: Str, layout: Layout) -> Bool {
  text.lines().any(line => {
    cells = split_cells(line, layout) else return false
    cells.get(layout.time) is some(date) and depends_on_order(date)
  })
}

// The wrong order either fails on the 13th, or spreads a few days over as many months.
fn likelier_order(text: Str, layout: Layout) -> DateOrder {
  best = DateOrder.all.min_by(order => {
    times = times_in(text, layout, order)
    (-times.size, if times.is_empty() { 0 } else { (times[times.size - 1] - times[0]).ms() })
  })

  best else :day_first
}

fn times_in(text: Str, layout: Layout, date_order: DateOrder) -> List<Moment> {
  read_sheet(text, Layout { ..layout, date_order }).track().map(fix => fix.time)
}
