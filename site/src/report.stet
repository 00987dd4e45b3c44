// Writes the data that she takes away: her own cells, and then four columns of ours.
import csv
import ./ledger { Entry }
import ./reading/cells { split_cells }
import ./reading/sheet { Layout }

const added_headings: List<Text> = ["source_line", "status", "marks", "reason"]

pub table Part | label: Str  | file_name: Str {
  everything   | "Every row" | "collar-checked"
  kept         | "Kept only" | "collar-kept"
  left_out     | "Left out"  | "collar-left-out"
}

pub fn Part.includes(self, entry: Entry) -> Bool {
  match self {
    :everything => true
    :kept => entry.fate == :kept
    :left_out => entry.fate is :excluded | :unreadable
  }
}

// A row is in exactly one of the two smaller copies.
pub proof fn parts_divide_the_rows(entry: Entry) {
  claim Part.everything.includes(entry)
  claim Part.kept.includes(entry) != Part.left_out.includes(entry)
}

pub fn report(entries: [Entry], part: Part, heading: [Text], layout: Layout) -> Text {
  chosen = entries.filter(entry => part.includes(entry))

  // A line with a stray quote goes whole into one cell, so that it can't swallow the next row.
  rows = chosen.map(entry => split_cells(entry.text, layout.separator) else [entry.text])
  width = max(heading.size, rows.map(cells => cells.size).max() else 0)
  separator = layout.separator.mark() else ','
  names = List.filled_by(width, column => heading.get(column) else made_up_name(column, layout))

  var out = ""
  csv.add_exact_row(edit out, names + added_headings, separator, line_ending: :lf)
  for i, entry in chosen {
    cells = rows[i]
      + List.filled(width - rows[i].size, "")
      + ["{entry.line}", entry.fate.name, entry.finding, entry.reason]
    csv.add_exact_row(edit out, cells, separator, line_ending: :lf)
  }

  out
}

fn made_up_name(column: Int, layout: Layout) -> Text {
  if column == layout.latitude { return "latitude" }
  if column == layout.longitude { return "longitude" }
  if column == layout.time {
    return if layout.clock is none { "timestamp" } else { "date" }
  }

  if layout.clock is some(clock) and column == clock { "time" } else { "column_{column + 1}" }
}
