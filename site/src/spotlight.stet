// The fix that she's looking at, which the map, the lists and the inspector all share.
import ./session

pub var line: Int? = none
pub live position = if @line is some(line) { session.positions.get(line) } else { none }

pub fn show(chosen: Int?) { @line = chosen }

task forget {
  restart on session.source_id

  @line = none
}
