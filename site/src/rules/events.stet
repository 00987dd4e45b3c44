// Gathers a track's notices into events, so that a spell of stillness is mentioned only once.
import ./marks { Marked, Notice }

// `position` is where the event's first fix is in the track.
pub data Event { position: Int, notice: Notice, first_line: Int, last_line: Int }

// They're in order of time.
pub fn events_of(track: [Marked]) -> List<Event> {
  var events = List<Event>(), latest_spell = 0
  for position, marked in track {
    line = marked.fix.line
    for notice in marked.notices {
      if notice is :stillness(first_line, _) and first_line != line {
        events[latest_spell].last_line = line
        continue
      }

      if notice is :stillness(_, _) { latest_spell = events.size }
      events.push(Event { position, notice, first_line: line, last_line: line })
    }
  }

  events
}
