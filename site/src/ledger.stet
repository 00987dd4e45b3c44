// The account of every pasted row, which the table shows and the copies are written from.
import fields
import ./reading/sheet { Row }
import ./rules/decisions { Decisions, Fate, fate_of }
import ./rules/marks { Marked }
import ./wording { doubt_name, finding, notice_name }

pub data Entry {
  line: Int,
  text: Text,
  fate: Fate,
  is_doubtful: Bool = false,
  marks: List<Text> = [],
  finding: Text = "",
  reason: Text,
}

pub Entry is fields.Fields

pub fn ledger_of(rows: [Row], track: [Marked], decisions: Decisions) -> List<Entry> {
  // Each row is there once, in its place, with its own text and its own fate.
  claim result.size == rows.size
  claim every i, row in rows {
    result[i].line == row.line
      and result[i].text == row.text
      and result[i].fate == fate_of(row, decisions)
  }

  by_line = Map.of(
    track.filter(it => it.doubt is not none or not it.notices.is_empty()),
    it => (it.fix.line, it),
  )
  rows.map(row => entry_of(row, by_line, decisions))
}

fn entry_of(row: Row, by_line: Map<Int, Marked>, decisions: Decisions) -> Entry {
  reason = reason_for(row, decisions)
  plain = Entry { line: row.line, text: row.text, fate: fate_of(row, decisions), reason }
  marked = by_line.get(row.line) else return plain
  Entry {
    ..plain,
    is_doubtful: marked.doubt is not none,
    marks: mark_names(marked),
    finding: finding(marked),
  }
}

fn mark_names(marked: Marked) -> List<Text> {
  var names = List<Text>()
  if marked.doubt is some(doubt) { names.push(doubt_name(doubt)) }
  for notice in marked.notices { names.push(notice_name(notice)) }
  names
}

// A row that's left out always has a reason, whether or not she wrote one.
fn reason_for(row: Row, decisions: Decisions) -> Text {
  if row.reading is :unreadable(problem) { return "{problem.label}." }
  decision = decisions.by_line.get(row.line) else return ""
  if not decision.reason.is_blank() { return decision.reason }
  match decision.verdict {
    :keep => "Checked and kept."
    :exclude => if decision.finding.is_empty() { "Excluded by hand." } else { decision.finding }
  }
}
