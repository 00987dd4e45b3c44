// Puts a marked track on the map, and weighs what each doubtful fix does to its outline.
import ./decisions { Decisions }
import ./marks { Doubt, Marked }
import ./outline { Point, area_of, outline_of, stretched_to }

// `added` is in square kilometers.
pub data Ranked { key line: Int, position: Int, doubt: Doubt, added: F64 }

pub data Outlines {
  sound: List<Point>,    // Around the kept fixes that aren't doubted.
  settled: List<Point>,  // Around those, and the doubtful ones that she chose to keep.
  current: List<Point>,  // Around every fix that isn't excluded.
}

// `points` has the place on the map of each fix in the track.
pub fn outlines_of(track: [Marked], points: [Point], decisions: Decisions) -> Outlines {
  var undoubted = List<Point>(), vouched = List<Point>(), open = List<Point>()
  for i, marked in track {
    match decisions.verdict(marked.fix.line) {
      some(:exclude) => continue
      _ if marked.doubt is none => undoubted.push(points[i])
      some(:keep) => vouched.push(points[i])
      none => open.push(points[i])
    }
  }

  sound = outline_of(undoubted)
  settled = outline_of(sound + vouched)
  Outlines { sound, settled, current: outline_of(settled + open) }
}

// Each doubtful fix is weighed alone against the sound outline. Leaving out one fix at a time would
// let two wild fixes in the same valley hide each other.
pub fn rank(track: [Marked], points: [Point], sound: [Point]) -> List<Ranked> {
  // The ranking has the doubtful fixes and no others, so stillness never puts a fix in it.
  claim result.size == track.count(marked => marked.doubt is not none)
  claim every entry in result {
    0 <= entry.position < track.size and track[entry.position].doubt is not none
  }

  // None is missed, none is there twice, and each has its own line and its own doubt.
  claim every position, marked in track {
    marked.doubt is none or any entry in result { entry.position == position }
  }

  claim result.all_distinct(entry => entry.position)
  claim if track.all_distinct(it => it.fix.line) { result.all_distinct(entry => entry.line) }
  claim every entry in result {
    entry.line == track[entry.position].fix.line
      and identical(some(entry.doubt), track[entry.position].doubt)
  }

  // Each is weighed by its own place, and the heaviest comes first.
  claim every entry in result {
    points.get(entry.position) is some(point)
      and identical(entry.added, area_of(stretched_to(sound, point)) - area_of(sound))
  }

  claim every i in 1..result.size { not (result[i - 1].added < result[i].added) }

  sound_area = area_of(sound)
  var ranking = List<Ranked>()
  for position, marked in track {
    doubt = marked.doubt else continue
    added = area_of(stretched_to(sound, points[position])) - sound_area
    ranking.push(Ranked { line: marked.fix.line, position, doubt, added })
  }

  ranking.sort_by(entry => -entry.added)
  ranking
}
