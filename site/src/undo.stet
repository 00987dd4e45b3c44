// Offers a way back from a press that decided many rows, or erased her words.
import widgets/toasts
import ./rules/decisions { Decisions }
import ./session

// Call this just after changing these lines, with the decisions as they were.
pub action offer(notice: Text, lines: List<Int>, before: Decisions) {
  overlap if running

  after = copy session.decided
  if await toasts.show_with_button(notice, "Undo") { session.undo(lines, before, after) }
}

// In other text, the lines that Undo remembers would be other fixes.
task withdraw {
  restart on session.source_id

  offer.stop()
}
