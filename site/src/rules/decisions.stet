// What the biologist has decided, and how she takes that back. Decisions are kept beside the pasted
// text, by line, and never change it.
import json { Json }

pub type Verdict = keep | exclude
pub Verdict is Json

// `finding` is how the fix was marked when she decided, which a new top speed may later change. It
// cites no line, since the lines may change too. `reason` is in her own words.
pub data Decision { verdict: Verdict, finding: Text = "", reason: Text = "" }
pub Decision is Json

pub data Decisions { by_line: Map<Int, Decision> = Map() }
pub Decisions is Json

pub fn Decisions.verdict(self, line: Int) -> Verdict? { @by_line.get(line)?.verdict }

pub fn Decisions.excludes(self, line: Int) -> Bool { @verdict(line) == :exclude }

pub fn Decisions.has_reason(self, line: Int) -> Bool {
  @by_line.get(line) is some(decision) and not decision.reason.is_blank()
}

spec fn Decisions.differs_only_at(self, line: Int, before: Decisions) -> Bool {
  every other: Int {
    other == line or @by_line.get(other) == before.by_line.get(other)
  }
}

// A reason that she gave for the opposite verdict would be misleading, so it doesn't carry over.
pub fn Decisions.decide(edit self, line: Int, verdict: Verdict, finding: Str) {
  claim @verdict(line) == verdict
  claim @differs_only_at(line, old self)
  claim if old @verdict(line) == verdict {
    identical(self, old self)
  } else {
    @by_line.get(line)?.reason == ""
  }

  if @verdict(line) != verdict { @by_line[line] = Decision { verdict, finding } }
}

pub fn Decisions.reopen(edit self, line: Int) {
  claim not @by_line.has(line)
  claim @differs_only_at(line, old self)

  _ = @by_line.swap_remove(line)
}

pub fn Decisions.explain(edit self, line: Int, reason: Str) {
  claim @verdict(line) == old @verdict(line)
  claim if @by_line.get(line) is some(explained) { explained.reason == reason }
  claim @differs_only_at(line, old self)

  if edit @by_line.get(line) is some(decision) { decision.reason = reason }
}

// Takes back the change from `before` to `after`, unless she has since decided something else. Just
// pressing her old verdict again doesn't count, since that doesn't bring back its reason.
pub fn Decisions.undo(edit self, line: Int, before: Decisions, after: Decisions) {
  spec is_untouched = old @by_line.get(line) == after.by_line.get(line)
  claim if is_untouched { @by_line.get(line) == before.by_line.get(line) }
  claim @differs_only_at(line, old self)

  // It never erases a reason that she has written since, or overrules a later verdict.
  claim if not is_untouched and old @has_reason(line) { identical(self, old self) }
  claim if not is_untouched { @verdict(line) == old @verdict(line) }

  is_pressed_again = @verdict(line) == before.verdict(line) and not @has_reason(line)
  if @by_line.get(line) != after.by_line.get(line) and not is_pressed_again { return }
  if before.by_line.get(line) is some(decision) { @by_line[line] = decision } else { @reopen(line) }
}
