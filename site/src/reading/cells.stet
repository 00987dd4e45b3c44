// Splits a line into cells. Each line is split by itself, so a stray quote spoils only its own row.
import csv

pub type Separator = comma | semicolon | tab | bar | spaces

pub fn Separator.mark(self) -> csv.Separator? {
  match self {
    :comma => ','
    :semicolon => ';'
    :tab => '\t'
    :bar => '|'
    :spaces => none
  }
}

// A line of tabs looks blank, but it's as much a row of empty cells as a line of commas is.
pub fn has_no_cells(line: Str, separator: Separator) -> Bool {
  line.is_blank() and not (separator == :tab and line.has('\t'))
}

// Returns none if a cell begins with a quote, spaces aside, and isn't properly quoted. In any other
// cell, a quote is an ordinary character.
pub fn split_cells(line: Str, separator: Separator) -> List<Text>? {
  // A run of spaces is one gap, but a run of tabs has empty cells in it.
  if separator == :spaces and line.trim().has('\t') { return split_at(line, '\t') }
  if separator.mark() is some(mark) { split_at(line, mark) } else { split_at_spaces(line) }
}

fn split_at(line: Str, mark: csv.Separator) -> List<Text>? {
  rows = csv.rows(line, mark) catch error {
    if error.kind != :bare_quote { return none }
    mended = csv.repair(line, mark, csv.Leniency { quotes: :allow_bare })
    csv.rows(mended, mark) catch _ { return none }
  }

  // Mending takes a lone CR for the end of a row, which would lose the cells after it.
  if rows is [cells] { copy cells } else { none }
}

// A date and its time of day stay in one cell, and so do their headings, as "UTC_Date UTC_Time".
pub fn split_at_spaces(line: Str) -> List<Text> {
  var cells = List<Text>()
  for word in line.words() {
    if not cells.is_empty() and continues(cells[cells.size - 1], word) {
      cells[cells.size - 1].add(" {word}")
    } else {
      cells.push(word)
    }
  }

  cells
}

fn continues(cell: Str, word: Str) -> Bool {
  lower = word.lower_ascii()
  is_clock = word.find(':') is some(1 | 2)
  is_suffix = lower is "am" | "pm" | "utc" | "gmt" | "n" | "s" | "e" | "w"
  names_clock = lower.contains("time") and cell.equals_no_case_ascii(lower.replace("time", "date"))
  is_clock or is_suffix or names_clock
}
