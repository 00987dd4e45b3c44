// Notices downloads with different headings in one text. Read under either heading, the other's
// values would be in the wrong columns.
import ./cells { Separator, split_cells, split_where }
import ./degrees { Axis }
import ./guess { guess_layout }
import ./heading { with_heading }
import ./names { is_named_as, may_be_letter, named_column, spelling }
import ./sheet { Layout, Row, Sheet, has_place }
import ./trials { top_lines }
import ./values { degree_columns, has_time, likely_cells }

// The lines of two different headings that have a fix between them.
pub data Clash { first: Int, second: Int }

// A line that has a time is a download's row, and its separator is the one that shows that time.
// Any other that isn't blank may be a heading.
type LineKind = blank | untimed | timed(Separator)

data Line { number: Int, text: Str, kind: LineKind }

fn Line.is_timed(self) -> Bool { @kind is :timed(_) }

data Heading { line: Int, names: List<Text>, separator: Separator, latitude: Size, longitude: Size }

fn Heading.column_of(self, axis: Axis) -> Size {
  match axis {
    :latitude => @latitude
    :longitude => @longitude
  }
}

// `sheet` is the text as it's read under the `chosen` layout.
pub fn clash_in(text: Str, chosen: Layout, sheet: Sheet) -> Clash? {
  lines = lines_of(text, chosen.separator, sheet)

  // Most text has nothing but rows from its first row on, which saves guessing again.
  first_row = try lines.first_where(line => line.is_timed())
  if not lines.any(line => line.kind == :untimed and line.number > first_row.number) { return none }

  // The whole text's layout may be a later download's, so the first one's is guessed by itself.
  opening = guess_layout(opening_of(lines))
  known = [opening, with_heading(text, chosen)].filter_map(layout => heading_under(layout, lines))
  first_clash(search_for_headings(lines, opening, known), sheet)
}

fn lines_of(text: Str, likeliest: Separator, sheet: Sheet) -> List<Line> {
  var lines = List<Line>()
  for index, line in text.lines() {
    kind: LineKind = if line.is_blank() { :blank } else { :untimed }
    lines.push(Line { number: index + 1, text: line, kind })
  }

  for row in sheet.rows {
    separator = separator_showing_time(row, likeliest) else continue
    lines[row.line - 1].kind = :timed(separator)
  }

  lines
}

fn separator_showing_time(row: Row, likeliest: Separator) -> Separator? {
  if row.fix() is not none { return likeliest }
  others = Separator.all.filter(it => it != likeliest and row.text.has(it.mark() else ' '))
  ([likeliest] + others).first_where(separator => has_time(likely_cells(row.text, separator)))
}

// The top of the first download: all down to its first row with a position, or failing that its
// first row, and some rows that directly follow.
fn opening_of(lines: [Line]) -> Text {
  start = lines.find_where(line => has_position(line))
    else lines.find_where(line => line.is_timed())
    else panic("some line has a time")
  next = lines[start..min(lines.size, start + top_lines)]
  end = start + (next.find_where(line => not line.is_timed()) else next.size)
  lines[..end].map(line => line.text).join("\n")
}

fn has_position(line: Line) -> Bool {
  :timed(separator) = line.kind else return false
  cells = likely_cells(line.text, separator)
  (latitude, longitude) = degree_columns(cells) else return false
  has_place(cells, latitude, longitude)
}

fn heading_under(layout: Layout, lines: [Line]) -> Heading? {
  line = try lines.first_where(it => layout.heading_line == it.number)
  Heading {
    line: line.number,
    names: try split_cells(line.text, layout),
    separator: layout.separator,
    latitude: layout.latitude,
    longitude: layout.longitude,
  }
}

// From the first download's heading on, these are the `known` headings and each other line that
// names both coordinates.
fn search_for_headings(lines: [Line], opening: Layout, known: [Heading]) -> List<Heading> {
  // Under a separator that no row uses, the words of a note would be taken for cells.
  separators = [opening.separator] + Separator.all.filter(separator => {
    separator != opening.separator and lines.any(line => line.kind == :timed(separator))
  })

  lines.filter_map(line => {
    if line.kind != :untimed or line.number < (opening.heading_line else 1) { return none }
    if known.first_where(heading => heading.line == line.number) is some(heading) { return heading }
    separators.filter_map(separator => as_heading(line, separator, known)).first()
  })
}

// The line as a heading, if it names both coordinates in the page's words or a `known` heading's.
fn as_heading(line: Line, separator: Separator, known: [Heading]) -> Heading? {
  names = likely_cells(line.text, separator)

  // Thousands of rows may have dates that can't be read, but they seldom have two cells of words.
  if names.count(name => name.bytes.any(byte => may_be_letter(byte))) < 2 { return none }
  for latitude in columns_naming(names, :latitude, known) {
    longitude =
      columns_naming(names, :longitude, known).first_where(it => it != latitude) else continue
    return Heading { line: line.number, names, separator, latitude, longitude }
  }

  none
}

fn columns_naming(names: [Text], axis: Axis, known: [Heading]) -> List<Size> {
  var columns = List<Size>()
  if named_column(names, axis) is some(column) { columns.push(column) }
  for heading in known {
    own = heading.names.get(heading.column_of(axis)) else continue
    for column, name in names {
      if is_named_as(name, own) { columns.push(column) }
    }
  }

  columns
}

fn first_clash(headings: [Heading], sheet: Sheet) -> Clash? {
  if headings.all(heading => is_same(heading, headings[0])) { return none }

  // Any two that differ across a later fix mean that two differ across the first.
  fix_line = try first_fix_below(headings, sheet)
  above = headings.filter(heading => heading.line < fix_line)
  for later in headings[above.size..] {
    earlier = above.first_where(heading => not is_same(heading, later)) else continue
    return Clash { first: earlier.line, second: later.line }
  }

  none
}

// A tab is as much a space as any other.
fn is_same(a: Heading, b: Heading) -> Bool {
  (a.separator.mark() else '\t') == (b.separator.mark() else '\t')
    and spelling(a.names.join(",")) == spelling(b.names.join(","))
}

// A fix counts if it can be read under the heading above it, or as the whole text is read.
fn first_fix_below(headings: [Heading], sheet: Sheet) -> Int? {
  row = try sheet.rows.first_where(row => {
    above = headings.partition_point(heading => heading.line < row.line)
    above > 0 and (row.fix() is not none or is_fix_under(headings[above - 1], row.text))
  })

  row.line
}

fn is_fix_under(heading: Heading, line: Str) -> Bool {
  cells = split_where(line, heading.separator, (column, _, axis) => {
    column == heading.column_of(axis)
  }) else return false

  has_time(cells) and has_place(cells, heading.latitude, heading.longitude)
}
