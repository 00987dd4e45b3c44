// Turns pasted text into rows, each of which is a fix or says why it isn't one.
import json { Json }
import ../rules/fixes { Fix, Place, is_in_order }
import ./cells { Separator, has_no_cells, split_cells }
import ./degrees { Axis, is_precise, read_degrees }
import ./dop { dop_column, read_dop }
import ./times { DateOrder, is_half_of_day, read_time }

// Where things are in the text. Lines count from 1, and columns from 0.
pub data Layout {
  separator: Separator = :comma,
  heading_line: Int? = none,
  time: Size = 0,
  clock: Size? = none,  // The time of day, if it isn't in the same column as the date.
  latitude: Size = 1,
  longitude: Size = 2,
  date_order: DateOrder = :day_first,
}

pub Layout is Json

pub fn Layout.column_of(self, axis: Axis) -> Size {
  match axis {
    :latitude => @latitude
    :longitude => @longitude
  }
}

pub table Problem | label: Str {
  stray_quote     | "A quotation mark is out of place"
  too_few_cells   | "Too few columns"
  too_many_cells  | "More columns than the heading has"
  unplaced_gap    | "A value is missing, and spaces don’t show which"
  bad_time        | "No readable date and time"
  no_position     | "No position was recorded"
  bad_latitude    | "Latitude is not a number from -90 to 90"
  bad_longitude   | "Longitude is not a number from -180 to 180"
}

pub type Reading = fix(Fix) | unreadable(Problem)
pub data Row { key line: Int, text: Text, reading: Reading }
pub data Sheet { heading: List<Text>, rows: List<Row> }

// No two rows have the same line, and each fix has its row's.
pub spec fn has_own_lines(rows: [Row]) -> Bool {
  rows.all_distinct(row => row.line) and every row in rows {
    if row.reading is :fix(fix) { fix.line == row.line }
  }
}

// The line has no such cell, or nothing but white space in it.
spec fn is_empty_at(text: Str, layout: Layout, column: Int) -> Bool {
  cells = split_cells(text, layout) else return true
  cell = cells.get(column) else return true
  cell.trim().is_empty()
}

// Each coordinate is read from its own column and is in range, and they aren't a failed fix's
// zeros.
spec fn is_place_in(text: Str, layout: Layout, place: Place) -> Bool {
  cells = split_cells(text, layout) else return false
  north = cells.get(layout.latitude) else return false
  east = cells.get(layout.longitude) else return false
  identical(read_degrees(north, :latitude), some(place.latitude))
    and identical(read_degrees(east, :longitude), some(place.longitude))
    and -90.0 <= place.latitude <= 90.0
    and -180.0 <= place.longitude <= 180.0
    and not (place.latitude == 0.0 and place.longitude == 0.0)
}

// Between spaces, a short row doesn't show which cell is in which column.
spec fn dop_in(text: Str, layout: Layout, column: Size?, heading_size: Int) -> F64? {
  cells = try split_cells(text, layout)
  if layout.separator == :spaces and cells.size < heading_size { return none }
  read_dop(try cells.get(try column))
}

pub fn read_sheet(text: Str, layout: Layout) -> Sheet {
  // Every line that isn't blank or the heading becomes a row. A line of empty cells isn't blank.
  claim every index, line in text.lines() {
    (line.is_blank() and not (layout.separator.mark() is some(mark) and line.has(mark)))
      or layout.heading_line == index + 1
      or any row in result.rows { row.line == index + 1 }
  }

  // Those are the only rows.
  claim every row in result.rows {
    layout.heading_line != row.line
      and (not row.text.is_blank() or (layout.separator == :tab and row.text.has('\t')))
  }

  // A row holds its line exactly as it was pasted, and no line is there twice.
  claim every row in result.rows {
    1 <= row.line <= text.lines().size and row.text == text.lines()[row.line - 1]
  }

  claim every i in 1..result.rows.size { result.rows[i - 1].line < result.rows[i].line }

  // A fix is known by its own row's line, so a mark or a decision can't land on another row.
  claim has_own_lines(result.rows)

  // A row with an empty latitude or longitude is unreadable.
  claim every row in result.rows {
    if is_empty_at(row.text, layout, layout.latitude)
        or is_empty_at(row.text, layout, layout.longitude) {
      row.reading is :unreadable(_)
    }
  }

  claim every row in result.rows {
    if row.reading is :fix(fix) { is_place_in(row.text, layout, fix.place) }
  }

  // A fix's DOP is read from the DOP column of its own row, so with no such column it has none.
  claim every row in result.rows {
    if row.reading is :fix(fix) {
      identical(fix.dop, dop_in(row.text, layout, dop_column(result.heading), result.heading.size))
    }
  }

  lines = text.lines()
  heading = heading_of(lines, layout) else []
  width = if heading.is_empty() { widest_spaced_fix(lines, layout) } else { heading.size }
  dop_at = dop_column(heading)
  var rows = List<Row>()
  for index, line in lines {
    if has_no_cells(line, layout.separator) or layout.heading_line == index + 1 { continue }
    rows.push(Row {
      line: index + 1,
      text: line,
      reading: read_row(index + 1, line, layout, heading.size, width, dop_at),
    })
  }

  Sheet { heading, rows }
}

fn heading_of(lines: [Str], layout: Layout) -> List<Text>? {
  line = try layout.heading_line
  split_cells(try lines.get(line - 1), layout)
}

// With no heading, this is how many cells a row between spaces has when none is missing.
fn widest_spaced_fix(lines: [Str], layout: Layout) -> Int {
  if layout.separator != :spaces { return 0 }
  var widest = 0
  for line in lines {
    cells = split_cells(line, layout) else continue
    if cells.size > widest and has_fix(cells, layout) { widest = cells.size }
  }

  widest
}

pub fn has_fix(cells: [Text], layout: Layout) -> Bool {
  _ = read_fix(0, cells, layout) catch _ { return false }
  true
}

pub fn has_place(cells: [Text], latitude: Size, longitude: Size) -> Bool {
  _ = read_place(cell_at(cells, latitude), cell_at(cells, longitude)) catch _ { return false }
  true
}

fn read_row(
  line: Int,
  text: Str,
  layout: Layout,
  heading_size: Int,
  width: Int,
  dop_at: Size?,
) -> Reading {
  claim if result is :fix(fix) { fix.line == line and is_place_in(text, layout, fix.place) }
  claim if result is :fix(fix) and (dop_at is none or width == heading_size) {
    identical(fix.dop, dop_in(text, layout, dop_at, heading_size))
  }

  claim if is_empty_at(text, layout, layout.latitude)
      or is_empty_at(text, layout, layout.longitude) {
    result is :unreadable(_)
  }

  cells = split_cells(text, layout) else return :unreadable(:stray_quote)

  // A decimal comma between commas would otherwise turn 61,5 into latitude 61 and longitude 5.
  if 0 < heading_size < cells.size and cells[heading_size..].any(cell => not cell.is_blank()) {
    return :unreadable(:too_many_cells)
  }

  fix = read_fix(line, cells, layout) catch problem { return :unreadable(problem) }

  // An empty cell leaves no trace between spaces, so later readings may have moved into its column.
  has_gap = layout.separator == :spaces and cells.size < width
  if has_gap and not (is_precise(cells[layout.latitude]) and is_precise(cells[layout.longitude])) {
    return :unreadable(:unplaced_gap)
  }

  // Unlike a coordinate, a DOP looks like any other reading that may have taken its place.
  if has_gap { return :fix(fix) }
  column = dop_at else return :fix(fix)
  cell = cells.get(column) else return :fix(fix)
  :fix(Fix { ..fix, dop: read_dop(cell) })
}

fn read_fix(line: Int, cells: [Text], layout: Layout) -> Fix {
  var stamp: Text = cell_at(cells, layout.time)
  if layout.clock is some(column) { stamp.add(" {cell_at(cells, column)}") }
  clock = layout.clock else layout.time
  if cells.get(clock + 1) is some(next) and is_half_of_day(cells[clock], next) { stamp.add(next) }
  time = read_time(stamp, layout.date_order) else fail Problem.bad_time
  Fix {
    line,
    time,
    place: read_place(cell_at(cells, layout.latitude), cell_at(cells, layout.longitude)),
  }
}

fn cell_at(cells: [Text], column: Size) -> Str { cells.get(column) else fail Problem.too_few_cells }

fn read_place(north: Str, east: Str) -> Place {
  if is_missing(north) and is_missing(east) { fail Problem.no_position }
  latitude = read_degrees(north, :latitude) else fail Problem.bad_latitude
  longitude = read_degrees(east, :longitude) else fail Problem.bad_longitude

  // Many collars write zeros when they find no satellites.
  if latitude == 0.0 and longitude == 0.0 { fail Problem.no_position }
  Place { latitude, longitude }
}

pub fn is_missing(cell: Str) -> Bool {
  cell.trim().lower_ascii() is "" | "na" | "n/a" | "nan" | "null"
}

// The readable fixes in order of time. Those that share a time stay in the order of their lines.
pub fn Sheet.track(self) -> List<Fix> {
  claim is_in_order(result)

  // It has each readable row once, and nothing else.
  claim every row in @rows {
    if row.reading is :fix(fix) {
      any it in result { identical(it, fix) }
    }
  }

  claim every fix in result {
    any row in @rows { identical(row.reading, Reading.fix(fix)) }
  }

  claim if has_own_lines(@rows) { result.all_distinct(fix => fix.line) }

  @rows.filter_map(row => row.fix()).sorted_by(fix => fix.time)
}

pub fn Row.fix(self) -> Fix? {
  if @reading is :fix(fix) { fix } else { none }
}
