// Finds fixes that share a time, and chooses which of them the track goes through.
import ./fixes { Fix, Speed, is_in_order, is_too_fast, meters_between }

const neighbors_each_side = 3

// The track without its repeats. A position is an index into the whole track.
pub data Route {
  fixes: List<Fix>,
  positions: List<Int>,  // The position of each of those fixes.
  originals: List<Int>,  // At each position, that of the fix that stands for its time.
}

pub fn route_of(track: [Fix], top_speed: Speed) -> Route {
  claim result.originals == find_originals(track, top_speed)
  claim result.positions == standing_positions(result.originals)
  claim identical(result.fixes, result.positions.map(at => track[at]))

  originals = find_originals(track, top_speed)
  positions = standing_positions(originals)
  Route { fixes: positions.map(at => track[at]), positions, originals }
}

// For each fix, gives the position of the one that stands for its time, which is usually itself.
// That's whichever best fits the fixes around it, so that a wild fix can't push the blame onto a
// sound one by coming first. Of exact copies, it's the first.
fn find_originals(track: [Fix], top_speed: Speed) -> List<Int> {
  claim result.size == track.size
  claim every original in result { 0 <= original < track.size and result[original] == original }

  // Each time has just one fix to stand for it.
  claim if is_in_order(track) { has_one_for_each_time(track, result) }

  var originals = List<Int>()
  while originals.size < track.size {
    invariant every original in originals {
      0 <= original < originals.size and originals[original] == original
    }

    invariant if is_in_order(track) {
      every done in 0..originals.size {
        every ahead in originals.size..track.size { track[done].time < track[ahead].time }
      }
    }

    start = originals.size
    end = start + track[start..].partition_point(fix => fix.time <= track[start].time)
    originals.grow_by(end - start, best_fit(track, start, end, top_speed))
  }

  originals
}

spec fn has_one_for_each_time(track: [Fix], originals: [Int]) -> Bool {
  require originals.size <= track.size

  every i in 0..originals.size {
    every j in 0..originals.size {
      (originals[i] == originals[j]) == (track[i].time == track[j].time)
    }
  }
}

// The positions that the track goes through, which are those of all but the repeats.
fn standing_positions(originals: [Int]) -> List<Int> {
  claim every at in result { 0 <= at < originals.size and originals[at] == at }
  claim every at, original in originals { original != at or result.has(at) }
  claim every later in 0..result.size {
    every earlier in 0..later { result[earlier] < result[later] }
  }

  claim if every at, original in originals { original == at } { result == originals }

  var positions = List<Int>()
  for at, original in originals {
    if original == at { positions.push(at) }
  }

  positions
}

// Being in reach comes before being near, since some of the fixes around it may be days away.
fn best_fit(track: [Fix], start: Int, end: Int, top_speed: Speed) -> Int {
  claim if start < end { start <= result < end }

  if end == start + 1 { return start }
  around = track[max(0, start - neighbors_each_side)..start]
    + track[end..min(track.size, end + neighbors_each_side)]
  positions = List.filled_by(end - start, i => start + i)
  best = positions.min_by(i => {
    is_out_of_reach = around.any(other => is_too_fast(track[i], other, top_speed))
    (is_out_of_reach, around.sum(other => meters_between(track[i], other)))
  })

  best else start
}
