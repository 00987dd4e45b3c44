import ../reading/guess { guess_layout }
import ../reading/sheet { read_sheet }
import ../sample
import ./marks { Limits, mark }
import ./projection { flatten }
import ./walks { fix_at }

// A square with sides of 2 km. Lines 3 and 6 leap to the same place 20 km east of it, and line 9
// leaps 30 km west.
fn square() -> List<Marked> {
  stops = [(0, 0), (2, 0), (22, 1), (2, 2), (0, 2), (22, 1), (1, 1), (1, 1), (-30, 1), (1, 1)]
  mark(
    List.filled_by(
      stops.size,
      i => fix_at(i + 1, F64(i), F64(stops[i].0), north_km: F64(stops[i].1)),
    ),
    Limits {},
  )
}

fn points_of(track: [Marked]) -> List<Point> { flatten(track.map(marked => marked.fix.place)) }

fn ranking_of(track: [Marked]) -> List<Text> {
  points = points_of(track)
  rank(track, points, outlines_of(track, points, Decisions {}).sound)
    .map(entry => "{entry.line}: {entry.added.to_fixed(1)}")
}

test "the worst fix comes first, and twins don't hide each other" {
  expect ranking_of(square()) == ["9: 30.0", "3: 20.0", "6: 20.0"]
}

test "each outline follows the decisions" {
  var decisions = Decisions {}
  decisions.decide(3, :exclude, "")
  decisions.decide(9, :keep, "")
  found = outlines_of(square(), points_of(square()), decisions)
  expect [found.sound, found.settled, found.current].map(it => area_of(it).to_fixed(1))
    == ["4.0", "34.0", "54.0"]
}

// These areas were worked out separately, by gift wrapping on a sphere.
test "the sample's planted faults are found and ranked" {
  track = mark(read_sheet(sample.text, guess_layout(sample.text)).track(), Limits {})
  expect ranking_of(track) == ["74: 45.7", "28: 34.6", "153: 16.9", "16: 8.4", "116: 0.0"]
}
