// Puts a marked track on the map, and weighs what each doubtful fix does to its outline.
import ./decisions { Decisions }
import ./marks { Doubt, Marked }
import ./outline { Point, area_of, holds, holds_all_within, is_within, outline_of, stretched_to }

// `added` is in square kilometers.
pub data Ranked { key line: Int, position: Int, doubt: Doubt, added: F64 }

pub data Outlines {
  sound: List<Point>,    // Around the kept fixes that aren't doubted.
  settled: List<Point>,  // Around those, and the doubtful ones that she chose to keep.
  current: List<Point>,  // Around every fix that isn't excluded.
}

spec fn is_kept(marked: Marked, decisions: Decisions) -> Bool {
  decisions.by_line.get(marked.fix.line)?.verdict != :exclude
}

spec fn is_sound(marked: Marked, decisions: Decisions) -> Bool {
  is_kept(marked, decisions) and marked.doubt is none
}

spec fn is_settled(marked: Marked, decisions: Decisions) -> Bool {
  is_kept(marked, decisions) and (marked.doubt is none or decisions.by_line.has(marked.fix.line))
}

// The outline holds every fix that counts, and has no corner that isn't at one of them.
spec fn wraps(
  outline: [Point],
  track: [Marked],
  points: [Point],
  counts: fn(Marked) -> Bool,
) -> Bool {
  track.size == points.size
    and (every i, marked in track {
      if counts(marked) { holds(outline, points[i]) }
    })
    and every corner in outline {
      any i, marked in track { counts(marked) and points[i] == corner }
    }
}

// `points` has the place on the map of each fix in the track.
pub fn outlines_of(track: [Marked], points: [Point], decisions: Decisions) -> Outlines {
  require track.size == points.size
  claim wraps(result.sound, track, points, it => is_sound(it, decisions))
  claim wraps(result.settled, track, points, it => is_settled(it, decisions))
  claim wraps(result.current, track, points, it => is_kept(it, decisions))

  var undoubted = List<Point>(), vouched = List<Point>(), open = List<Point>()
  for i, marked in track {
    invariant every k in 0..i {
      if is_sound(track[k], decisions) {
        undoubted.has(points[k])
      } else if is_settled(track[k], decisions) {
        vouched.has(points[k])
      } else if is_kept(track[k], decisions) {
        open.has(points[k])
      }
    }

    invariant every point in undoubted {
      any k in 0..i { is_sound(track[k], decisions) and points[k] == point }
    }

    invariant every point in vouched {
      any k in 0..i { is_settled(track[k], decisions) and points[k] == point }
    }

    invariant every point in open {
      any k in 0..i { is_kept(track[k], decisions) and points[k] == point }
    }

    match decisions.verdict(marked.fix.line) {
      some(:exclude) => continue
      _ if marked.doubt is none => undoubted.push(points[i])
      some(:keep) => vouched.push(points[i])
      none => open.push(points[i])
    }
  }

  sound = outline_of(undoubted)
  settled = outline_of(sound + vouched)
  current = outline_of(settled + open)
  proof holds_all_within(settled, sound)
  proof holds_all_within(current, settled)
  Outlines { sound, settled, current }
}

// Excluding more fixes never adds any ground to the outline.
pub proof fn excluding_never_enlarges(
  track: [Marked],
  points: [Point],
  before: Decisions,
  after: Decisions,
) {
  require track.size == points.size
  require every line: Int {
    if before.excludes(line) { after.excludes(line) }
  }

  spec wider = outlines_of(track, points, before).current
  spec tighter = outlines_of(track, points, after).current
  claim is_within(tighter, wider)

  holds_all_within(wider, tighter)
}

// Each doubtful fix is weighed alone against the sound outline. Leaving out one fix at a time would
// let two wild fixes in the same valley hide each other.
pub fn rank(track: [Marked], points: [Point], sound: [Point]) -> List<Ranked> {
  // The ranking has the doubtful fixes and no others, so stillness never puts a fix in it.
  claim result.size == track.count(marked => marked.doubt is not none)
  claim every entry in result {
    0 <= entry.position < track.size and track[entry.position].doubt is not none
  }

  // None is missed, none is there twice, and each has its own line and its own doubt.
  claim every position, marked in track {
    marked.doubt is none or any entry in result { entry.position == position }
  }

  claim result.all_distinct(entry => entry.position)
  claim if track.all_distinct(it => it.fix.line) { result.all_distinct(entry => entry.line) }
  claim every entry in result {
    entry.line == track[entry.position].fix.line
      and identical(some(entry.doubt), track[entry.position].doubt)
  }

  // Each is weighed by its own place, and the heaviest comes first.
  claim every entry in result {
    points.get(entry.position) is some(point)
      and identical(entry.added, area_of(stretched_to(sound, point)) - area_of(sound))
  }

  claim every i in 1..result.size { not (result[i - 1].added < result[i].added) }

  sound_area = area_of(sound)
  var ranking = List<Ranked>()
  for position, marked in track {
    doubt = marked.doubt else continue
    added = area_of(stretched_to(sound, points[position])) - sound_area
    ranking.push(Ranked { line: marked.fix.line, position, doubt, added })
  }

  ranking.sort_by(entry => -entry.added)
  ranking
}
