// Repairs work that older versions of the page saved, as it opens. Nothing that's pasted or decided
// today needs any of this.
import ./reading/cells { continues, is_clock, is_split_at_spaces, renumbered, split_cells }
import ./reading/degrees { axis_of_letter }
import ./reading/guess { guess_layout }
import ./reading/sheet { Layout, has_fix, read_sheet }
import ./reading/trials { badness, excerpt_of }
import ./reading/values { is_degrees }
import ./rules/decisions { Decisions }

// What came before a twin's line in an older finding.
const cited_line = " as line "
const digits = ascii_set("0123456789")

// `is_glued` says that the saved columns were counted as `split_glued` counts them.
pub fn repaired_layout(text: Str, saved: Layout, is_glued: Bool) -> Layout {
  layout = with_true_separator(text, saved)
  if is_glued { with_unglued_columns(text, layout) } else { layout }
}

// An older version could choose spaces where a mark separates the cells, and she can't correct
// that. So the layout is guessed again, keeping those of her choices that still make sense.
fn with_true_separator(text: Str, saved: Layout) -> Layout {
  if saved.separator != :spaces { return saved }
  guess = Layout { ..guess_layout(text), date_order: saved.date_order }
  if guess.separator == :spaces { return saved }

  excerpt = excerpt_of(text)
  hers = if has_same_columns(excerpt, saved, guess) {
    Layout { ..guess, latitude: saved.latitude, longitude: saved.longitude }
  } else if (saved.latitude < saved.longitude) != (guess.latitude < guess.longitude) {
    Layout { ..guess, latitude: guess.longitude, longitude: guess.latitude }
  } else {
    guess
  }

  if badness(excerpt, hers) <= badness(excerpt, guess) { hers } else { guess }
}

// Whether the saved position's columns have the same headings and degrees under either separator.
fn has_same_columns(text: Str, saved: Layout, guess: Layout) -> Bool {
  sheet = read_sheet(text, guess)
  row = sheet.rows.first_where(it => it.fix() is not none) else return false
  cells = split_cells(row.text, guess) else return false
  words = split_glued(row.text)
  sheet.heading == split_glued(sheet.heading.join(" "))
    and [saved.latitude, saved.longitude].all(column => {
      cells.get(column) is some(cell) and is_degrees(cell) and words.get(column) == cell
    })
}

// An older version glued letters and times to any cell, and so may have miscounted the columns
// after them. The widest fix has the fewest gaps, so it shows best what she meant.
fn with_unglued_columns(text: Str, saved: Layout) -> Layout {
  if saved.separator != :spaces { return saved }
  excerpt = excerpt_of(text)
  rows = excerpt.lines().filter(line => is_split_at_spaces(line, :spaces)).map(split_glued)
  widest = rows.filter(cells => has_fix(cells, saved)).max_by(cells => cells.size) else return saved
  renumbered(saved, widest)
}

// How those versions split a line at spaces, with any compass letter or time of day glued to the
// cell before it.
fn split_glued(line: Str) -> List<Text> {
  var cells = List<Text>()
  for word in line.words() {
    last = cells.size - 1
    if last >= 0
        and (axis_of_letter(word) is not none or is_clock(word) or continues(cells[last], word)) {
      cells[last].add(" {word}")
    } else {
      cells.push(word)
    }
  }

  cells
}

// An older version saved a repeat's finding with its twin's line, which may since have moved.
pub fn repaired_decisions(take saved: Decisions) -> Decisions {
  for _, edit decision in saved.by_line {
    if decision.finding.contains(cited_line) { decision.finding = without_line(decision.finding) }
  }

  saved
}

// These are that version's words, so they don't follow any change to wording.stet.
fn without_line(finding: Str) -> Text {
  claim result.is_empty() == finding.is_empty()

  (before, some(after)) = finding.cut_text(cited_line) else return finding
  "{before} as another fix{after[after.bytes.skip(0, digits)..]}"
}
