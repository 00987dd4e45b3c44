// What the biologist has decided, and so what becomes of each row. Decisions are kept beside the
// pasted text, by line, and never change it.
import json { Json }
import ../reading/sheet { Row }
import ./marks { Marked }

pub type Verdict = keep | exclude
pub Verdict is Json

// `finding` is how the fix was marked when she decided, which a new top speed may later change.
// `reason` is in her own words.
pub data Decision { verdict: Verdict, finding: Text = "", reason: Text = "" }
pub Decision is Json

pub data Decisions { by_line: Map<Int, Decision> = Map() }
pub Decisions is Json

pub fn Decisions.verdict(self, line: Int) -> Verdict? { @by_line.get(line)?.verdict }

pub fn Decisions.excludes(self, line: Int) -> Bool { @verdict(line) == :exclude }

// A reason that she gave for the opposite verdict would be misleading, so it doesn't carry over.
pub fn Decisions.decide(edit self, line: Int, verdict: Verdict, finding: Str) {
  claim @verdict(line) == verdict
  claim every other: Int {
    other == line or @by_line.get(other) == (old @by_line).get(other)
  }

  if @verdict(line) != verdict { @by_line[line] = Decision { verdict, finding } }
}

pub fn Decisions.reopen(edit self, line: Int) { _ = @by_line.swap_remove(line) }

pub fn Decisions.explain(edit self, line: Int, reason: Str) {
  if edit @by_line.get(line) is some(decision) { decision.reason = reason }
}

// The doubtful fixes that await a decision. The page offers to exclude these all at once, and never
// proposes any others.
pub fn open_doubts(track: [Marked], decisions: Decisions) -> List<Marked> {
  // Stillness, like any other notice, isn't enough. Nor is a decision of hers ever overruled.
  claim every marked in result {
    marked.doubt is not none and not decisions.by_line.has(marked.fix.line)
  }

  // None is missed, and none is there twice.
  claim identical(
    result,
    track.filter(it => it.doubt is not none and not decisions.by_line.has(it.fix.line)),
  )

  claim if track.all_distinct(it => it.fix.line) { result.all_distinct(it => it.fix.line) }

  track.filter(it => it.doubt is not none and decisions.verdict(it.fix.line) is none)
}

pub type Fate = kept | excluded | unreadable

pub fn fate_of(row: Row, decisions: Decisions) -> Fate {
  claim (result == :unreadable) == (row.reading is :unreadable(_))

  // No mark excludes a fix. Only a decision does.
  claim (result == :excluded)
    == (row.reading is :fix(_) and decisions.by_line.get(row.line)?.verdict == :exclude)

  match row.reading {
    :unreadable(_) => :unreadable
    :fix(_) => if decisions.excludes(row.line) { :excluded } else { :kept }
  }
}

pub data Tally { kept: Int = 0, excluded: Int = 0, unreadable: Int = 0 }

pub fn tally_of(rows: [Row], decisions: Decisions) -> Tally {
  claim result.kept + result.excluded + result.unreadable == rows.size
  claim result.kept == rows.count(row => fate_of(row, decisions) == :kept)
  claim result.excluded == rows.count(row => fate_of(row, decisions) == :excluded)

  var tally = Tally {}
  for row in rows {
    match fate_of(row, decisions) {
      :kept => tally.kept += 1
      :excluded => tally.excluded += 1
      :unreadable => tally.unreadable += 1
    }
  }

  tally
}

// When she pastes a corrected or a longer download, each decision follows its row to its new line.
// Copies of a row are matched in order, so that excluding the second never excludes the first.
pub fn Decisions.carried(self, from: [Row], to: [Row]) -> Decisions {
  var old_lines = Map<Text, List<Int>>()
  for _, row in reverse from { old_lines.get_or_insert(row.text, []).push(row.line) }

  var moved = Decisions {}
  for row in to {
    if edit old_lines.get(row.text) is some(lines) {
      line = lines.pop() else continue
      if @by_line.get(line) is some(decision) { moved.by_line[row.line] = decision }
    }
  }

  moved
}
