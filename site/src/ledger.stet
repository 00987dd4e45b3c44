// The account of every pasted row, which the table shows and the copies are written from.
import fields
import ./reading/sheet { Row, Sheet, has_own_lines }
import ./rules/decisions { Decisions }
import ./rules/deployment { Deployment, Side }
import ./rules/fates { Fate, fate_of }
import ./rules/marks { Limits, Marked, mark }
import ./wording { doubt_name, finding, notice_name, outside_reason }

pub data Entry {
  line: Int,
  text: Text,
  fate: Fate,
  is_outside: Bool,
  is_doubtful: Bool = false,
  marks: List<Text> = [],
  finding: Text = "",
  reason: Text,
}

pub Entry is fields.Fields

// Her own words come back exactly. Failing those, an excluded fix says how it was marked then.
// Outside the deployment, only her words for excluding it come before the side that it's on.
spec fn is_reason_of(reason: Str, row: Row, decisions: Decisions, deployment: Deployment) -> Bool {
  match (row.reading, decisions.by_line.get(row.line)) {
    (:unreadable(problem), _) => reason == "{problem.label}."
    (_, some(it)) if it.verdict == :exclude and not it.reason.is_blank() => reason == it.reason
    (:fix(fix), _) if deployment.side_of(fix.time) == :before => reason == "Before the deployment."
    (:fix(fix), _) if deployment.side_of(fix.time) == :after => reason == "After the deployment."
    (_, none) => reason == ""
    (_, some(it)) if not it.reason.is_blank() => reason == it.reason
    (_, some(it)) if it.verdict == :keep => reason == "Checked and kept."
    (_, some(it)) if it.finding == "" => reason == "Excluded by hand."
    (_, some(it)) => reason == it.finding
  }
}

spec fn is_unmarked(entry: Entry) -> Bool {
  not entry.is_doubtful and entry.marks.is_empty() and entry.finding.is_empty()
}

spec fn shows(entry: Entry, marked: Marked) -> Bool {
  if marked.doubt is none and marked.notices.is_empty() { return is_unmarked(entry) }
  entry.is_doubtful == (marked.doubt is not none)
    and entry.marks == mark_names(marked)
    and entry.finding == finding(marked)
}

pub fn ledger_of(
  rows: [Row],
  track: [Marked],
  decisions: Decisions,
  deployment: Deployment,
) -> List<Entry> {
  // Each row is there once, in its place, with its own text and its own fate.
  claim result.size == rows.size
  claim every i, row in rows {
    result[i].line == row.line
      and result[i].text == row.text
      and result[i].fate == fate_of(row, decisions, deployment)
      and result[i].is_outside
        == (row.reading is :fix(fix) and deployment.side_of(fix.time) != :inside)
  }

  claim every i, row in rows { is_reason_of(result[i].reason, row, decisions, deployment) }

  // A row that's left out always has a reason, whether or not she wrote one.
  claim every entry in result { entry.fate == :kept or not entry.reason.is_empty() }

  // A row shows its own fix's marks, and no other's.
  claim if track.all_distinct(it => it.fix.line) {
    every entry in result {
      every marked in track {
        if marked.fix.line == entry.line { shows(entry, marked) }
      }
    }
  }

  claim every entry in result {
    is_unmarked(entry) or any marked in track { marked.fix.line == entry.line }
  }

  by_line = Map.of(
    track.filter(it => it.doubt is not none or not it.notices.is_empty()),
    it => (it.fix.line, it),
  )
  rows.map(row => entry_of(row, by_line, decisions, deployment))
}

// Once just the fixes inside are marked, one that's outside is excluded and has no marks, even if
// she had chosen to keep it.
pub proof fn outside_rows_are_unmarked(
  sheet: Sheet,
  limits: Limits,
  decisions: Decisions,
  deployment: Deployment,
) {
  require has_own_lines(sheet.rows)

  spec track = mark(deployment.fixes_inside(sheet.track()), limits)
  claim every entry in ledger_of(sheet.rows, track, decisions, deployment) {
    if entry.is_outside { entry.fate == :excluded and is_unmarked(entry) }
  }
}

fn entry_of(
  row: Row,
  by_line: Map<Int, Marked>,
  decisions: Decisions,
  deployment: Deployment,
) -> Entry {
  side: Side = if row.reading is :fix(fix) { deployment.side_of(fix.time) } else { :inside }
  plain = Entry {
    line: row.line,
    text: row.text,
    fate: fate_of(row, decisions, deployment),
    is_outside: side != :inside,
    reason: reason_for(row, decisions, side),
  }

  marked = by_line.get(row.line) else return plain
  Entry {
    ..plain,
    is_doubtful: marked.doubt is not none,
    marks: mark_names(marked),
    finding: finding(marked),
  }
}

fn mark_names(marked: Marked) -> List<Text> {
  var names = List<Text>()
  if marked.doubt is some(doubt) { names.push(doubt_name(doubt)) }
  for notice in marked.notices { names.push(notice_name(notice)) }
  names
}

fn reason_for(row: Row, decisions: Decisions, side: Side) -> Text {
  if row.reading is :unreadable(problem) { return "{problem.label}." }
  if outside_reason(side) is some(reason)
      and not (decisions.excludes(row.line) and decisions.has_reason(row.line)) {
    return reason
  }

  decision = decisions.by_line.get(row.line) else return ""
  if not decision.reason.is_blank() { return decision.reason }
  match decision.verdict {
    :keep => "Checked and kept."
    :exclude => if decision.finding.is_empty() { "Excluded by hand." } else { decision.finding }
  }
}
