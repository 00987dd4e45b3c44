// Finds fixes that share a time, and chooses which of them the track goes through.
import ./fixes { Fix, meters_between }

const neighbors_each_side = 3

// For each fix, gives the position of the one that stands for its time, which is usually itself.
// That's whichever is nearest to the fixes around it, so that a wild fix can't push the blame onto
// a sound one by coming first. Of exact copies, it's the first.
pub fn find_originals(track: [Fix]) -> List<Int> {
  var originals = List<Int>()
  while originals.size < track.size {
    start = originals.size
    end = start + track[start..].partition_point(fix => fix.time <= track[start].time)
    originals.grow_by(end - start, best_fit(track, start, end))
  }

  originals
}

fn best_fit(track: [Fix], start: Int, end: Int) -> Int {
  if end == start + 1 { return start }
  around = track[max(0, start - neighbors_each_side)..start]
    + track[end..min(track.size, end + neighbors_each_side)]
  positions = List.filled_by(end - start, i => start + i)
  positions.min_by(i => around.sum(other => meters_between(track[i], other))) else start
}
