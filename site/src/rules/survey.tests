import ../reading/guess { guess_layout }
import ../reading/sheet { read_sheet }
import ../sample
import ./decisions { Verdict }
import ./marks { Limits, mark }
import ./projection { flatten }
import ./walks { fix_at }

// A square with sides of 2 km. Lines 3 and 6 leap to the same place 20 km east of it, and line 9
// leaps 30 km west.
fn square() -> List<Marked> {
  stops = [(0, 0), (2, 0), (22, 1), (2, 2), (0, 2), (22, 1), (1, 1), (1, 1), (-30, 1), (1, 1)]
  mark(
    List.filled_by(
      stops.size,
      i => fix_at(i + 1, F64(i), F64(stops[i].0), north_km: F64(stops[i].1)),
    ),
    Limits {},
  )
}

fn points_of(track: [Marked]) -> List<Point> { flatten(track.map(marked => marked.fix.place)) }

fn ranking_of(track: [Marked]) -> List<Text> {
  points = points_of(track)
  rank(track, points, outlines_of(track, points, Decisions {}).sound)
    .map(entry => "{entry.line}: {entry.added.to_fixed(1)}")
}

test "the worst fix comes first, and twins don't hide each other" {
  expect ranking_of(square()) == ["9: 30.0", "3: 20.0", "6: 20.0"]
}

test "each outline follows the decisions" {
  var decisions = Decisions {}
  decisions.decide(3, :exclude, "")
  decisions.decide(9, :keep, "")
  found = outlines_of(square(), points_of(square()), decisions)
  expect [found.sound, found.settled, found.current].map(it => area_of(it).to_fixed(1))
    == ["4.0", "34.0", "54.0"]
}

// These areas were worked out separately, by gift wrapping on a sphere.
test "the sample's planted faults are found and ranked" {
  track = mark(read_sheet(sample.text, guess_layout(sample.text)).track(), Limits {})
  expect ranking_of(track) == ["74: 45.7", "28: 34.6", "153: 16.9", "16: 8.4", "116: 0.0"]
}

type Kilometer = Int where 0 <= it <= 6
data Stop { east: Kilometer, north: Kilometer, is_doubtful: Bool, verdict: Verdict? }
type Stops = List<Stop> where it.size <= 12

// Finds no corners, but adds up strips that are 1 km wide. On each side of a strip, the range
// reaches as far north and south as any line between two stops does.
fn area_by_strips(stops: [Stop]) -> F64 {
  var spans = List<F64>()
  for east in 0..=6 {
    var crossings = stops.filter(it => it.east == east).map(it => F64(it.north))
    for a in stops.filter(it => it.east < east) {
      for b in stops.filter(it => it.east > east) {
        crossings.push(
          F64(a.north * (b.east - east) + b.north * (east - a.east)) / F64(b.east - a.east)
        )
      }
    }

    if crossings.max() is some(top) and crossings.min() is some(bottom) { spans.push(top - bottom) }
  }

  var area = 0.0
  for i in 1..spans.size { area += (spans[i - 1] + spans[i]) / 2.0 }
  area
}

fn laid_out(stops: [Stop]) -> (List<Marked>, List<Point>, Decisions) {
  var track = List<Marked>(), decisions = Decisions {}
  for i, stop in stops {
    // The lines run backward, so that one can't be mistaken for a position unnoticed.
    line = 100 - i
    doubt = if stop.is_doubtful { some(Doubt.repeat(1, 0.0)) } else { none }
    track.push(Marked { fix: fix_at(line, F64(i), 0.0), doubt, notices: [] })
    if stop.verdict is some(verdict) { decisions.decide(line, verdict, "") }
  }

  (track, stops.map(it => Point { x: it.east * 1000, y: it.north * 1000 }), decisions)
}

test "every area agrees with one that's measured in strips" (stops: Stops) {
  (track, points, decisions) = laid_out(stops)
  found = outlines_of(track, points, decisions)
  kept = stops.filter(it => it.verdict != :exclude)
  settled = kept.filter(it => not it.is_doubtful or it.verdict == :keep)
  sound = kept.filter(it => not it.is_doubtful)
  expect area_of(found.current).is_near(area_by_strips(kept), 1e-9)
  expect area_of(found.settled).is_near(area_by_strips(settled), 1e-9)
  expect area_of(found.sound).is_near(area_by_strips(sound), 1e-9)
  for entry in rank(track, points, found.sound) {
    added = area_by_strips(sound + [stops[entry.position]]) - area_by_strips(sound)
    expect entry.added.is_near(added, 1e-9)
  }
}

test "the area never rises as the fixes are excluded one by one" (stops: Stops) {
  (track, points, first) = laid_out(stops)
  var decisions = first
  for marked in track {
    before = area_of(outlines_of(track, points, decisions).current)
    decisions.decide(marked.fix.line, :exclude, "")
    expect area_of(outlines_of(track, points, decisions).current) <= before
  }
}
