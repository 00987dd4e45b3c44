// Guesses how pasted text is laid out. The guess is shown, and can be corrected, before it's used.
import ./cells { Separator, split_cells }
import ./heading { with_heading }
import ./sheet { Layout, read_sheet }
import ./times { DateOrder, depends_on_order }
import ./trials { badness, excerpt_of, times_in }
import ./values { has_digit, has_time, layout_by_values, likely_cells }

// The first two rules for the heading help to choose the separator. The third needs a readable fix,
// so it waits until the separator and the order of dates are settled.
pub fn guess_layout(text: Str) -> Layout {
  excerpt = excerpt_of(text)
  candidates = separators_of(excerpt).map(separator => {
    rows = excerpt.lines().map(line => likely_cells(line, separator))
    if heading.by_known_names(excerpt, rows, separator) is some(headed) { return headed }
    by_values = layout_by_values(excerpt, rows, separator)
    heading.on_line_one(excerpt, by_values) else by_values
  })

  var best = copy candidates.min_by(layout => badness(excerpt, layout)) else Layout {}
  if date_order_matters(text, best) { best.date_order = likelier_order(text, best) }
  if best.heading_line is not none { return best }
  heading.above_first_fix(text, best) else best
}

// What she corrected in the earlier text's layout holds for this text too, if they share a fix.
pub fn guess_as_corrected(text: Str, earlier: Str, hers: Layout) -> Layout {
  guess = guess_layout(text)
  uncorrected = guess_layout(earlier)
  if hers == uncorrected or hers.separator != guess.separator { return guess }
  var lines = Set<Text>()
  for line in text.lines() { lines.add(line) }
  if not read_sheet(earlier, hers).rows.any(row => row.fix() is not none and lines.has(row.text)) {
    return guess
  }

  // More days may settle an order that was only guessed.
  date_order = if hers.date_order == uncorrected.date_order {
    guess.date_order
  } else {
    hers.date_order
  }

  with_heading(text, Layout { ..hers, heading_line: guess.heading_line, date_order })
}

// Spaces are ruled out if most rows have a mark between their cells. They would move those cells to
// other columns, and could then beat the mark by giving a position to each failed fix.
fn separators_of(text: Str) -> List<Separator> {
  marks = Separator.all.filter(separator => separator != :spaces)
  var marked = 0, spaced = 0
  for line in text.lines() {
    if marks.any(mark => looks_like_row(line, mark)) {
      marked += 1
    } else if looks_like_row(line, :spaces) {
      spaced += 1
    }
  }

  if marked > spaced { marks } else { Separator.all }
}

// A row has a time and room for a position, even if it's a failed fix. Cutting at decimal commas
// leaves no such room, but cells with parts of two numbers, such as "420 11".
fn looks_like_row(line: Str, separator: Separator) -> Bool {
  cells = likely_cells(line, separator)
  has_time(cells) and cells.count(cell => cell.words().list().count(has_digit) <= 1) >= 2
}

// Whether the order of day and month makes any difference to this text.
pub fn date_order_matters(text: Str, layout: Layout) -> Bool {
  text.lines().any(line => {
    cells = split_cells(line, layout) else return false
    cells.get(layout.time) is some(date) and depends_on_order(date)
  })
}

// The wrong order either fails on the 13th, or spreads a few days over as many months.
fn likelier_order(text: Str, layout: Layout) -> DateOrder {
  best = DateOrder.all.min_by(order => {
    times = times_in(text, layout, order)
    (-times.size, if times.is_empty() { 0 } else { (times[times.size - 1] - times[0]).ms() })
  })

  best else :day_first
}
