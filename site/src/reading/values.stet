// Tells the columns of the time and the position by the values that they hold.
import ./cells { Separator, split_cells, split_where }
import ./degrees { Axis, is_precise, read_degrees }
import ./names { named_column }
import ./sheet { Layout, is_missing }
import ./times { DateOrder, read_time }

// Until the position's columns are known, a compass letter goes with any cell that it could be for.
pub fn likely_cells(line: Str, separator: Separator) -> List<Text> {
  cells = split_where(line, separator, (_, cell, axis) => {
    (is_degrees(cell) and read_degrees(cell, axis) is not none)
      or named_column([cell], axis) is not none
  })

  cells else []
}

// `rows` has the likely cells of each line of the text.
pub fn layout_by_values(text: Str, rows: [List<Text>], separator: Separator) -> Layout {
  (latitude, longitude) = position_columns(timed_rows(rows)) else (1, 2)
  with_time(text, Layout { separator, latitude, longitude })
}

// The time is found last, since the position says how a row between spaces is split.
pub fn with_time(text: Str, layout: Layout) -> Layout {
  timed = timed_rows(text.lines().filter_map(line => split_cells(line, layout)))
  (time, clock) = time_columns(first_values(timed, cell => not is_missing(cell))) else (0, none)
  Layout { ..layout, time, clock }
}

fn timed_rows(rows: [List<Text>]) -> List<List<Text>> { rows.filter(cells => has_time(cells)) }

pub fn has_time(cells: [Text]) -> Bool { time_columns(cells) is not none }

// Each column's first value. Any one row may have gaps, which would hide what a column is for.
pub fn first_values(rows: [List<Text>], is_value: fn(Str) -> Bool) -> List<Text> {
  var values: List<Text> = List.filled(rows.map(cells => cells.size).max() else 0, "")
  for cells in rows {
    for column, cell in cells {
      if values[column].is_empty() and is_value(cell) { values[column] = cell }
    }
  }

  values
}

// The first cell that holds a date and a time, or a date with its time in the next cell.
fn time_columns(cells: [Text]) -> (Size, Size?)? {
  for column, cell in cells {
    if is_time(cell) { return (column, none) }
    if cells.get(column + 1) is some(next) and is_time("{cell} {next}") and not is_time(next) {
      return (column, column + 1)
    }
  }

  none
}

fn is_time(text: Str) -> Bool {
  DateOrder.all.any(order => read_time(text, order) is not none)
}

// With no heading, the position is in the first two columns that ever hold degrees. But if only the
// first row's pair is as precise as a position, what that row lacks is some other reading.
fn position_columns(rows: [List<Text>]) -> (Size, Size)? {
  values = first_values(rows, is_degrees)
  leftmost = try degree_columns(values)
  first = rows.filter_map(cells => degree_columns(cells)).first() else leftmost
  if are_precise(values, first) and not are_precise(values, leftmost) { first } else { leftmost }
}

fn are_precise(cells: [Text], pair: (Size, Size)) -> Bool {
  is_precise(cells[pair.0]) and is_precise(cells[pair.1])
}

pub fn is_degrees(cell: Str) -> Bool {
  has_fraction = cell.has('.') or cell.has(',')
  has_fraction and Axis.all.any(axis => read_degrees(cell, axis) is not none)
}

// With no heading, latitude is taken to come first, unless it's too large to be one.
pub fn degree_columns(cells: [Text]) -> (Size, Size)? {
  var found = List<Size>()
  for column, cell in cells {
    if is_degrees(cell) { found.push(column) }
  }

  [first, second, ..] = found else return none
  if read_degrees(cells[first], :latitude) is none { (second, first) } else { (first, second) }
}

pub fn count_digits(text: Str) -> Int { text.bytes.count(byte => byte.is_digit()) }

pub fn has_digit(text: Str) -> Bool { count_digits(text) > 0 }
