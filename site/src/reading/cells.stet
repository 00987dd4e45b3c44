// Splits a line into cells. Each line is split by itself, so a stray quote spoils only its own row.
import csv

pub type Separator = comma | semicolon | tab | bar | spaces

pub fn Separator.mark(self) -> csv.Separator? {
  match self {
    :comma => ','
    :semicolon => ';'
    :tab => '\t'
    :bar => '|'
    :spaces => none
  }
}

// A line of tabs looks blank, but it's as much a row of empty cells as a line of commas is.
pub fn has_no_cells(line: Str, separator: Separator) -> Bool {
  line.is_blank() and not (separator == :tab and line.has('\t'))
}

// Returns none if a cell begins with a quote, spaces aside, and isn't properly quoted. In any other
// cell, a quote is an ordinary character.
pub fn split_cells(line: Str, separator: Separator) -> List<Text>? {
  if mark_in(line, separator) is some(mark) { split_at(line, mark) } else { split_at_spaces(line) }
}

// A run of spaces is one gap, but a run of tabs has empty cells in it.
fn mark_in(line: Str, separator: Separator) -> csv.Separator? {
  if separator == :spaces and line.trim().has('\t') { '\t' } else { separator.mark() }
}

// Each cell as it's spelled, with its quotes and the separator after it, for wrapping a long line.
// A line that can't be split is cut at every separator.
pub fn spelled_cells(line: Str, separator: Separator) -> List<Text> {
  claim result.join("") == line

  mark = mark_in(line, separator)
  cuts = List.filled_by(line.size, at => at).filter(at => follows_gap(line, at, mark))
  cells: List<Text> = split_cells(line, separator) else List.filled(cuts.size, "")
  var spelled = List<Text>(), from = 0, gaps = 0
  for cell in cells {
    // A separator inside a cell isn't a place to cut.
    gaps += cell.bytes.count(byte => byte == (mark else ' '))
    to = cuts.get(gaps) else break
    spelled.push(line[from..to])
    (from, gaps) = (to, gaps + 1)
  }

  spelled.push(line[from..])
  spelled
}

fn follows_gap(line: Str, at: Int, mark: csv.Separator?) -> Bool {
  if at == 0 { return false }
  if mark is some(byte) { return line[at - 1] == byte }
  line[at - 1].is_space() and not line[at].is_space() and not line[..at].is_blank()
}

fn split_at(line: Str, mark: csv.Separator) -> List<Text>? {
  rows = csv.rows(line, mark) catch error {
    if error.kind != :bare_quote { return none }
    mended = csv.repair(line, mark, csv.Leniency { quotes: :allow_bare })
    csv.rows(mended, mark) catch _ { return none }
  }

  // Mending takes a lone CR for the end of a row, which would lose the cells after it.
  if rows is [cells] { copy cells } else { none }
}

// A date and its time of day stay in one cell, and so do their headings, as "UTC_Date UTC_Time".
pub fn split_at_spaces(line: Str) -> List<Text> {
  var cells = List<Text>()
  for word in line.words() {
    if not cells.is_empty() and continues(cells[cells.size - 1], word) {
      cells[cells.size - 1].add(" {word}")
    } else {
      cells.push(word)
    }
  }

  cells
}

fn continues(cell: Str, word: Str) -> Bool {
  lower = word.lower_ascii()
  is_clock = word.find(':') is some(1 | 2)
  is_suffix = lower is "am" | "pm" | "utc" | "gmt" | "n" | "s" | "e" | "w"
  names_clock = lower.contains("time") and cell.equals_no_case_ascii(lower.replace("time", "date"))
  is_clock or is_suffix or names_clock
}
