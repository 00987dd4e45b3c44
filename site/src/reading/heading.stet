// The three rules that find the heading, in the order in which README.md gives them and
// `guess_layout` tries them. Each gives the layout under its heading, or none if it finds no
// heading.
import unicode
import ./cells { Separator, split_cells }
import ./names { is_plain_name, named_position }
import ./sheet { Layout, Row, is_missing, read_sheet }
import ./trials { badness, excerpt_of, top_lines }
import ./values { has_digit, has_time, with_time }

// Rule 1: a top line that has no time, and names the position in words that the page knows. `rows`
// has the likely cells of each line of the text.
pub fn by_known_names(text: Str, rows: [List<Text>], separator: Separator) -> Layout? {
  var headed = List<(Layout, Bool)>()
  for index, cells in rows[..min(rows.size, top_lines)] {
    (latitude, longitude) = named_position(cells) else continue
    if has_time(cells) { continue }
    layout = with_time(text, Layout { separator, heading_line: index + 1, latitude, longitude })
    headed.push((layout, is_plain_name(cells[latitude], :latitude)))
  }

  // A note above the heading may mention the coordinates too.
  best = try headed.min_by(((layout, is_plain)) => (badness(text, layout), not is_plain))
  best.0
}

// Rule 2: line 1, if it has a cell for each column and no numbers, as a heading in another language
// does. So may a failed fix, but that has nothing in the columns of the time and the position.
pub fn on_line_one(text: Str, layout: Layout) -> Layout? {
  [top, next, ..] = text.lines() else return none
  (first, second) = (try split_cells(top, layout), try split_cells(next, layout))
  needed = [layout.time, layout.latitude, layout.longitude]
  is_heading = first.size >= 3
    and first.size == second.size
    and not has_digit(first.join(""))
    and needed.any(column => first.get(column) is some(name) and not is_missing(name))
  if is_heading { Layout { ..layout, heading_line: 1 } } else { none }
}

// Rule 3: the nearest line above the first fix that has a name over each of its values. If those
// name the position, they outrank the guess at its columns.
pub fn above_first_fix(text: Str, layout: Layout) -> Layout? {
  line = try line_above_first_fix(text, layout)
  names = split_cells(text.lines()[line - 1], layout) else panic("it was split before")
  (latitude, longitude) = named_position(names) else (layout.latitude, layout.longitude)
  Layout { ..layout, heading_line: line, latitude, longitude }
}

// She can't choose the heading, so one that a saved or corrected layout lacks is sought again by
// rule 3. Her columns stay as they are.
pub fn with_heading(text: Str, layout: Layout) -> Layout {
  if layout.heading_line is not none { return layout }
  Layout { ..layout, heading_line: line_above_first_fix(text, layout) }
}

fn line_above_first_fix(text: Str, layout: Layout) -> Int? {
  row = try first_readable_row(text, layout)
  values = try split_cells(row.text, layout)
  index = try text.lines()[..row.line - 1].find_last_where(line => {
    names = split_cells(line, layout) else return false

    // Between spaces, a long title would make the fix a short row, which may be unreadable.
    names_each_value(names, values)
      and read_sheet("{line}\n{row.text}", Layout { ..layout, heading_line: 1 }).track().size == 1
  })

  index + 1
}

// The top lines have the same numbers in the excerpt, which usually saves reading the rest.
fn first_readable_row(text: Str, layout: Layout) -> Row? {
  early = read_sheet(excerpt_of(text), layout).rows.first_where(row => row.fix() is not none)
  if early is some(row) and row.line <= top_lines { return row }
  read_sheet(text, layout).rows.first_where(row => row.fix() is not none)
}

fn names_each_value(names: [Text], values: [Text]) -> Bool {
  for column, value in values {
    if not value.is_blank() and not is_name(names.get(column) else "") { return false }
  }

  true
}

// A failed fix may have "NA" in every cell.
fn is_name(cell: Str) -> Bool {
  unicode.trim(cell).chars.list().first() is some(first)
    and unicode.is_letter(first)
    and not is_missing(cell)
}
