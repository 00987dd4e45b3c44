// The fix that she's looking at, which the map, the lists and the inspector all share.
import ./session

pub var line: Int? = none

// Where it is among the fixes inside the deployment, which are those on the map, and among them
// all.
pub live position = if @line is some(line) { session.positions.get(line) } else { none }

pub live readable_position = if @line is some(line) {
  session.readable.find_where(fix => fix.line == line)
} else {
  none
}

pub fn show(chosen: Int?) { @line = chosen }

task forget {
  restart on session.source_id

  @line = none
}
