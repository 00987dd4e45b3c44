// Notices downloads with different headings in one text. Read under either heading, the other's
// values would be in the wrong columns.
import unicode
import ./cells { Separator, split_cells }
import ./degrees { Axis }
import ./guess { guess_layout }
import ./heading { with_heading }
import ./names { named_column, telling_words }
import ./sheet { Layout, Sheet, has_place }
import ./trials { top_lines }
import ./values { degree_columns, has_time, likely_cells }

// The lines of two different headings that have a fix between them.
pub data Clash { first: Int, second: Int }

// Of its layout, only the separator and the position's columns count.
data Heading { line: Int, names: List<Text>, layout: Layout }

// `sheet` is the text as it's read under the `chosen` layout.
pub fn clash_in(text: Str, chosen: Layout, sheet: Sheet) -> Clash? {
  headings = headings_in(text, chosen, timed_lines(text.lines().size, chosen, sheet))
  if headings.all(heading => is_same(heading, headings[0])) { return none }

  // Any two that differ across a later fix mean that two differ across the first.
  fix_line = try first_fix_below(headings, sheet)
  above = headings.filter(heading => heading.line < fix_line)
  for later in headings[above.size..] {
    earlier = above.first_where(heading => not is_same(heading, later)) else continue
    return Clash { first: earlier.line, second: later.line }
  }

  none
}

// For each line that has a time, gives the separator that shows it.
fn timed_lines(count: Int, chosen: Layout, sheet: Sheet) -> List<Separator?> {
  var timed: List<Separator?> = List.filled(count, none)
  for row in sheet.rows {
    timed[row.line - 1] = if row.fix() is not none {
      chosen.separator
    } else {
      likely_separators(row.text, chosen.separator)
        .first_where(separator => has_time(likely_cells(row.text, separator)))
    }
  }

  timed
}

fn likely_separators(line: Str, likeliest: Separator) -> List<Separator> {
  [likeliest] + Separator.all.filter(it => it != likeliest and line.has(it.mark() else ' '))
}

// The first heading, and each later line that names both coordinates.
fn headings_in(text: Str, chosen: Layout, timed: [Separator?]) -> List<Heading> {
  lines = text.lines()
  first_row = timed.find_where(it => it is not none) else return []
  var untimed = List<Int>()
  for at, line in lines {
    if timed[at] is none and not line.is_blank() { untimed.push(at) }
  }

  if untimed.all(at => at < first_row) { return [] }

  // The whole text's layout may be a later download's, so the first one's is guessed by itself.
  opening = guess_layout(lines[..opening_size(lines, timed, first_row)].join("\n"))
  found = [opening, with_heading(text, chosen)].filter_map(layout => heading_of(lines, layout))

  // Under a separator that no row uses, the words of a note would be taken for cells.
  others = Separator.all.filter(it => it != opening.separator and timed.has(it))
  separators = [opening.separator] + others
  untimed.filter(at => at + 1 >= (opening.heading_line else 1)).filter_map(at => {
    if found.first_where(it => it.line == at + 1) is some(heading) { return heading }
    separators.filter_map(separator => heading_like(found, at + 1, lines[at], separator)).first()
  })
}

// The top of the first download: its first row with a position, and some rows that directly follow.
fn opening_size(lines: [Str], timed: [Separator?], first_row: Int) -> Int {
  start = first_positioned(lines, timed) else first_row
  end = min(lines.size, start + top_lines)
  start + (timed[start..end].find(none) else end - start)
}

fn first_positioned(lines: [Str], timed: [Separator?]) -> Int? {
  for at, line in lines {
    cells = likely_cells(line, timed[at] else continue)
    (latitude, longitude) = degree_columns(cells) else continue
    if has_place(cells, Layout { latitude, longitude }) { return at }
  }

  none
}

fn heading_of(lines: [Str], layout: Layout) -> Heading? {
  line = try layout.heading_line
  Heading { line, names: try split_cells(try lines.get(line - 1), layout), layout }
}

// The line as a heading, if it names both coordinates in known words, or in those of one that was
// `found`.
fn heading_like(found: [Heading], line: Int, text: Str, separator: Separator) -> Heading? {
  names = likely_cells(text, separator)

  // Thousands of rows may have dates that can't be read, but they seldom have two cells of words.
  if names.count(name => name.bytes.any(byte => byte >= 'A')) < 2 { return none }
  for latitude in columns_naming(names, :latitude, found) {
    longitude =
      columns_naming(names, :longitude, found).first_where(it => it != latitude) else continue
    return Heading { line, names, layout: Layout { separator, latitude, longitude } }
  }

  none
}

fn columns_naming(names: [Text], axis: Axis, found: [Heading]) -> List<Size> {
  var columns = List<Size>()
  if named_column(names, axis) is some(column) { columns.push(column) }
  for heading in found {
    own = heading.names.get(heading.layout.column_of(axis)) else continue
    for column, name in names {
      if is_named_as(name, own) { columns.push(column) }
    }
  }

  columns
}

// "Breite" and "Breite (WGS84)" are each named as the other is.
fn is_named_as(name: Str, own: Str) -> Bool {
  if spelling(own).is_empty() { return false }
  words = telling_words(own)
  spelling(name) == spelling(own)
    or (words.any(word => word.size > 1) and words.all(word => telling_words(name).has(word)))
}

// A tab is as much a space as any other.
fn is_same(a: Heading, b: Heading) -> Bool {
  (a.layout.separator.mark() else '\t') == (b.layout.separator.mark() else '\t')
    and spelling(a.names.join(",")) == spelling(b.names.join(","))
}

// The name with case and spaces aside.
fn spelling(name: Str) -> Text {
  var letters = ""
  for char in unicode.lower(unicode.trim(name)).chars {
    if not char.is_space() { letters.push_char(char) }
  }

  letters
}

// A fix counts if it can be read under the heading above it, or as the whole text is read.
fn first_fix_below(headings: [Heading], sheet: Sheet) -> Int? {
  row = try sheet.rows.first_where(row => {
    above = headings.partition_point(heading => heading.line < row.line)
    above > 0 and (row.fix() is not none or is_fix_under(headings[above - 1], row.text))
  })

  row.line
}

fn is_fix_under(heading: Heading, line: Str) -> Bool {
  cells = split_cells(line, heading.layout) else return false
  has_time(cells) and has_place(cells, heading.layout)
}
