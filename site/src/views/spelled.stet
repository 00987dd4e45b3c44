// A row as she pasted it, which wraps between its cells.
import ../reading/cells { spelled_cells }
import ../session

pub view SpelledRow(text: Str) {
  for i, cell in spelled_cells(text, session.source.layout) key i {
    <span>{cell}</span>
  }
}
