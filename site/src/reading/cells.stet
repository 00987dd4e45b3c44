// Splits a line into cells. Each line is split by itself, so a stray quote spoils only its own row.
import csv
import ./degrees { Axis, axis_of_letter, read_degrees }
import ./sheet { Layout }
import ./times { looks_like_date }

pub type Separator = comma | semicolon | tab | bar | spaces

pub fn Separator.mark(self) -> csv.Separator? {
  match self {
    :comma => ','
    :semicolon => ';'
    :tab => '\t'
    :bar => '|'
    :spaces => none
  }
}

// A line of tabs looks blank, but it's as much a row of empty cells as a line of commas is.
pub fn has_no_cells(line: Str, separator: Separator) -> Bool {
  line.is_blank() and not (separator == :tab and line.has('\t'))
}

// Returns none if a cell begins with a quote, spaces aside, and isn't properly quoted. In any other
// cell, a quote is an ordinary character.
pub fn split_cells(line: Str, layout: Layout) -> List<Text>? {
  split_where(line, layout.separator, (column, _, axis) => column == layout.column_of(axis))
}

// Between spaces, a compass letter belongs only to its coordinate. `is_coordinate` is asked whether
// the cell in a column is that one.
pub fn split_where(
  line: Str,
  separator: Separator,
  is_coordinate: fn(Int, Str, Axis) -> Bool,
) -> List<Text>? {
  if mark_in(line, separator) is some(mark) { return split_at(line, mark) }
  split_at_spaces(line, is_coordinate)
}

pub fn is_split_at_spaces(line: Str, separator: Separator) -> Bool {
  mark_in(line, separator) is none
}

// A run of spaces is one gap, but a run of tabs has empty cells in it.
fn mark_in(line: Str, separator: Separator) -> csv.Separator? {
  if separator == :spaces and line.trim().has('\t') { '\t' } else { separator.mark() }
}

// Each cell as it's spelled, with its quotes and the separator after it, for wrapping a long line.
// A line that can't be split is cut at every separator.
pub fn spelled_cells(line: Str, layout: Layout) -> List<Text> {
  claim result.join("") == line

  mark = mark_in(line, layout.separator)
  cuts = List.filled_by(line.size, at => at).filter(at => follows_gap(line, at, mark))
  cells: List<Text> = split_cells(line, layout) else List.filled(cuts.size, "")
  var spelled = List<Text>(), from = 0, gaps = 0
  for cell in cells {
    // A separator inside a cell isn't a place to cut.
    gaps += cell.bytes.count(byte => byte == (mark else ' '))
    to = cuts.get(gaps) else break
    spelled.push(line[from..to])
    (from, gaps) = (to, gaps + 1)
  }

  spelled.push(line[from..])
  spelled
}

fn follows_gap(line: Str, at: Int, mark: csv.Separator?) -> Bool {
  if at == 0 { return false }
  if mark is some(byte) { return line[at - 1] == byte }
  line[at - 1].is_space() and not line[at].is_space() and not line[..at].is_blank()
}

fn split_at(line: Str, mark: csv.Separator) -> List<Text>? {
  rows = csv.rows(line, mark) catch error {
    if error.kind != :bare_quote { return none }
    mended = csv.repair(line, mark, csv.Leniency { quotes: :allow_bare })
    csv.rows(mended, mark) catch _ { return none }
  }

  // Mending takes a lone CR for the end of a row, which would lose the cells after it.
  if rows is [cells] { copy cells } else { none }
}

fn split_at_spaces(line: Str, is_coordinate: fn(Int, Str, Axis) -> Bool) -> List<Text> {
  var cells = List<Text>()
  for word in line.words() {
    last = cells.size - 1
    is_joined = last >= 0 and match axis_of_letter(word) {
      some(axis) => is_coordinate(last, cells[last], axis) and takes_letter(cells[last], word, axis)
      none => continues(cells[last], word)
    }

    if is_joined { cells[last].add(" {word}") } else { cells.push(word) }
  }

  cells
}

// A coordinate that has a sign or a letter may have no room for another.
fn takes_letter(cell: Str, letter: Str, axis: Axis) -> Bool {
  read_degrees("{cell} {letter}", axis) is not none or read_degrees(cell, axis) is none
}

// A date and its time of day stay in one cell, and so do their headings, as "UTC_Date UTC_Time".
pub fn continues(cell: Str, word: Str) -> Bool {
  if is_clock(word) { return looks_like_date(cell) }
  lower = word.lower_ascii()
  is_suffix = lower is "am" | "pm" | "utc" | "gmt"
  names_clock = lower.contains("time") and cell.equals_no_case_ascii(lower.replace("time", "date"))
  is_suffix or names_clock
}

pub fn is_clock(word: Str) -> Bool { word.find(':') is some(1 | 2) }

// Between spaces, which letters are cells depends on where the coordinates are. This takes a layout
// that points into one row's `cells`, and points it at the same values as it would split them
// itself.
pub fn renumbered(layout: Layout, cells: [Text]) -> Layout {
  apart = split_apart(cells)
  starts = List.filled_by(cells.size, column => split_apart(cells[..column]).size)
  joined = Axis.all.filter_map(axis => {
    at = try starts.get(layout.column_of(axis))
    letter = try apart.get(at + 1)
    if axis_of_letter(letter) == axis and takes_letter(apart[at], letter, axis) { at } else { none }
  })

  columns: List<Size> = starts.map(start => start - joined.count(at => at < start))
  Layout {
    ..layout,
    time: columns.get(layout.time) else layout.time,
    clock: layout.clock.map(clock => columns.get(clock) else clock),
    latitude: columns.get(layout.latitude) else layout.latitude,
    longitude: columns.get(layout.longitude) else layout.longitude,
  }
}

fn split_apart(cells: [Text]) -> List<Text> { split_at_spaces(cells.join(" "), (_, _, _) => false) }
