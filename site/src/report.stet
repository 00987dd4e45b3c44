// Writes the data that she takes away: her own cells, and then four columns of ours.
import csv
import ./ledger { Entry }
import ./reading/cells { split_cells }
import ./reading/sheet { Layout }

const added_headings: List<Text> = ["source_line", "status", "marks", "reason"]

pub table Part | label: Str  | file_name: Str {
  everything   | "Every row" | "collar-checked"
  kept         | "Kept only" | "collar-kept"
  left_out     | "Left out"  | "collar-left-out"
}

pub fn Part.includes(self, entry: Entry) -> Bool {
  match self {
    :everything => true
    :kept => entry.fate == :kept
    :left_out => entry.fate is :excluded | :unreadable
  }
}

// A row is in exactly one of the two smaller copies.
pub proof fn parts_divide_the_rows(entry: Entry) {
  claim Part.everything.includes(entry)
  claim Part.kept.includes(entry) != Part.left_out.includes(entry)

  // The cleaned track never has a row that's excluded or unreadable.
  claim Part.kept.includes(entry) == (entry.fate == :kept)
}

// Her cells come first, then any padding, and then our four.
spec fn is_copy_of_row(cells: [Text], entry: Entry, layout: Layout) -> Bool {
  [.., line, status, marks, reason] = cells else return false
  hers = split_cells(entry.text, layout) else [entry.text]
  hers.size <= cells.size - 4
    and (every column in 0..cells.size - 4 { cells[column] == (hers.get(column) else "") })
    and line == "{entry.line}"
    and status == entry.fate.name
    and marks == entry.finding
    and reason == entry.reason
}

spec fn is_copy_of_heading(names: [Text], hers: [Text]) -> Bool {
  names is [.., "source_line", "status", "marks", "reason"]
    and hers.size <= names.size - 4
    and every column, name in hers { names[column] == name }
}

// Under the heading, each entry is there once and in order, and is as wide as the heading.
spec fn is_copy(rows: [List<Text>], entries: [Entry], heading: [Text], layout: Layout) -> Bool {
  rows.size == 1 + entries.size
    and is_copy_of_heading(rows[0], heading)
    and every i, entry in entries {
      rows[i + 1].size == rows[0].size and is_copy_of_row(rows[i + 1], entry, layout)
    }
}

pub fn report(entries: [Entry], part: Part, heading: [Text], layout: Layout) -> Text {
  // Whatever is in her cells and her reasons, the text is valid CSV, and a reader finds each row.
  spec mark = layout.separator.mark() else ','
  claim csv.is_table(result, mark, Size.largest())
  claim if csv.rows(result, mark) returns found {
    is_copy(found, entries.filter(entry => part.includes(entry)), heading, layout)
  }

  rows = rows_of(entries.filter(entry => part.includes(entry)), heading, layout)
  separator = layout.separator.mark() else ','
  text = csv_of(rows, separator)
  proof csv.written_table_reads_back(text, rows, separator, false)
  prove if csv.rows(text, separator) returns found { found == rows }
  text
}

fn rows_of(entries: [Entry], heading: [Text], layout: Layout) -> List<List<Text>> {
  claim is_copy(result, entries, heading, layout)
  claim every row in result { not row.is_empty() }

  // A line with a stray quote goes whole into one cell, so that it can't swallow the next row.
  hers = entries.map(entry => split_cells(entry.text, layout) else [entry.text])
  width = max(heading.size, hers.map(cells => cells.size).max() else 0)
  names = List.filled_by(width, column => heading.get(column) else made_up_name(column, layout))

  var rows: List<List<Text>> = [names + added_headings]
  for i, entry in entries {
    rows.push(
      hers[i]
        + List.filled(width - hers[i].size, "")
        + ["{entry.line}", entry.fate.name, entry.finding, entry.reason]
    )
  }

  rows
}

fn csv_of(rows: [List<Text>], separator: csv.Separator) -> Text {
  proved require every row in rows { not row.is_empty() }
  claim csv.is_written_table(result, rows, separator, false)

  var writer = csv.Writer.for_programs(separator, line_ending: :lf)
  for i, row in rows {
    spec before = writer.pending_text()
    writer.write_row(row)
    proof csv.written_table_grows(writer.pending_text(), before, rows, i, writer)
  }

  writer.take_text()
}

fn made_up_name(column: Int, layout: Layout) -> Text {
  if column == layout.latitude { return "latitude" }
  if column == layout.longitude { return "longitude" }
  if column == layout.time {
    return if layout.clock is none { "timestamp" } else { "date" }
  }

  if layout.clock is some(clock) and column == clock { "time" } else { "column_{column + 1}" }
}
