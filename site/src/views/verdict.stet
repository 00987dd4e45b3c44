// The controls for deciding about one fix, wherever it's shown.
import ../rules/decisions { Verdict }
import ../session
import ../undo

// Pressing the chosen one again takes the decision back.
pub view VerdictButtons(line: Int) {
  live chosen = session.decided.verdict(line)

  fn toggle(verdict: Verdict) {
    before = copy session.decided
    if @chosen == verdict { session.reopen(line) } else { session.decide([line], verdict) }
    if before.has_reason(line) {
      undo.offer("Dropped your reason for line {line}.", [line], before)
    }
  }

  <div class="verdict">
    <button
      class="small"
      aria-label="Keep line {line}"
      aria-pressed={@chosen == :keep}
      on.click={toggle(:keep)}
    >
      "Keep"
    </button>
    <button
      class="small"
      aria-label="Exclude line {line}"
      aria-pressed={@chosen == :exclude}
      on.click={toggle(:exclude)}
    >
      "Exclude"
    </button>
  </div>
}

pub view ReasonField(line: Int) {
  decision = session.decided.by_line.get(line) else return

  <input
    class="reason"
    aria-label="Reason for line {line}"
    placeholder="Your reason to {decision.verdict.name} it (optional)"
    value={decision.reason}
    on.input={session.explain([line], value)}
  />
}
