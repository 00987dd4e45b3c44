import random
import ./walks { amble, hourly, moved, timed }

// Draws a word for each fix: X for a leap, R for a repeat, D for a high DOP, Q for a silence, S for
// stillness and F for a fast step.
fn letters(track: [Fix], limits: Limits = Limits {}) -> Text {
  mark(track, limits).map(marked => letters_of(marked)).join(" ")
}

fn letters_of(marked: Marked) -> Text {
  var word = ""
  if marked.doubt is some(doubt) {
    word.add(match doubt {
      :leap(_) => "X"
      :repeat(_, _) => "R"
      :high_dop(_) => "D"
    })
  }

  for notice in marked.notices {
    word.add(match notice {
      :silence(_) => "Q"
      :stillness(_, _) => "S"
      :fast_step(_) => "F"
    })
  }

  if word.is_empty() { "." } else { word }
}

test "a wild fix's neighbors get no mark of any kind" {
  track = timed([(0, 0.0), (20, 1.0), (40, 500.0), (60, 2.0), (80, 3.0)])
  expect letters(track) == ". . X . ."
}

// The third fix is as far out of the first's reach as the second is, so blaming the second would
// only pass its fast step on.
test "a wild fix's neighbor isn't handed the fast step of the fix before it" {
  expect letters(timed([(0, 0.0), (1, 12.0), (2, 14.0), (3, 35.0), (10, 1.0)])) == ". F . X ."
  expect letters(hourly([13, 28, 26, 36, 19])) == ". F . X ."
}

test "the fix before that neighbor is still blamed if the track is believable without it" {
  track = timed([(0, 0.0), (1, 1.0), (2, 30.0), (20, 2.0), (21, 40.0), (22, 3.0)])
  expect letters(track) == ". . X . X ."
}

test "a leap reports its faster step" {
  marked = mark(timed([(0, 0.0), (2, 30.0), (3, 2.0)]), Limits {})
  some(:leap(step)) = marked[1].doubt else panic("it's a leap")
  expect step.meters.is_near(28_000.0, 1.0) and step.speed.is_near(28.0, 0.01)
}

test "of exact copies, all but the first are repeats" {
  expect letters(timed([(0, 0.0), (1, 1.0), (1, 1.0), (1, 1.0), (2, 2.0)])) == ". . R R ."
  expect letters(timed([(1, 1.0), (1, 1.0)])) == ". R"
}

test "of two places at one time, the one off the track is blamed, whichever comes first" {
  expect letters(timed([(0, 0.0), (1, 30.0), (1, 1.0), (2, 2.0)])) == ". R . ."
  expect letters(timed([(0, 0.0), (1, 1.0), (1, 30.0), (2, 2.0)])) == ". . R ."
}

test "a collar that wakes and sends its stale position too has that one blamed" {
  track =
    timed([(0, 0.0), (1, 1.0), (2, 2.0), (50, 2.0), (50, 30.0), (51, 29.0), (52, 28.0), (53, 29.0)])
  expect letters(track) == ". . . RQ . . . ."
}

test "a wild fix can't vouch for itself by being sent twice" {
  expect letters(timed([(0, 0.0), (1, 30.0), (1, 30.0), (2, 2.0)])) == ". X R ."
}

test "a silence is a gap that's longer than the limit" {
  expect letters(timed([(0, 0.0), (36, 1.0), (73, 2.0)])) == ". . Q"
}

test "stillness has to last long enough and stay close enough" {
  expect letters(timed([(0, 5.0), (8, 0.0), (20, 0.09), (32, 0.0), (40, 5.0)])) == ". S S S ."
  expect letters(timed([(0, 5.0), (8, 0.0), (20, 0.09), (31, 0.0), (40, 5.0)])) == ". . . . ."
  expect letters(timed([(0, 5.0), (8, 0.0), (20, 0.11), (32, 0.0), (40, 5.0)])) == ". . . . ."
}

test "two visits to one place aren't stillness, even with a stray to make up the number" {
  expect letters(timed([(0, 0.0), (30, 0.0)])) == ". ."
  expect letters(timed([(0, 0.0), (15, 0.2), (30, 0.0)])) == ". . ."
}

test "stillness lasts through a silence" {
  expect letters(timed([(0, 0.0), (1, 0.0), (50, 0.0), (51, 0.0)])) == "S S QS S"
}

test "a wild fix doesn't hide the stillness around it" {
  expect letters(timed([(0, 0.0), (12, 0.0), (13, 30.0), (14, 0.0), (24, 0.0)])) == "S S X S S"
}

test "three still fixes that are out of reach aren't doubted at the start of a track either" {
  track = timed([(0, 900.0), (12, 900.0), (24, 900.0), (25, 0.0), (26, 1.0), (27, 2.0), (28, 3.0)])
  expect letters(track) == "S S S F . . ."
  expect letters(track, limits: Limits { still_hours: 25 }) == "X X X . . . ."
}

// The seventh fix has to be spared too, or the step from the spell would land on the eighth.
test "clearing a spell doesn't hand its fast step to a lone wild fix's neighbor" {
  track = timed([
    (1, 0.0), (5, 0.0), (6, 110.0), (7, 500.0), (19, 500.0), (31, 500.0), (32, 110.0), (56, 20.0),
    (57, 100.0), (69, 0.0), (73, 10.0), (77, 20.0), (78, 120.0),
  ])
  expect letters(track) == ". . X FS S S F . X . . . X"
  expect letters(track, limits: Limits { still_hours: 25 }) == "S S X X X X X . X S . . X"
}

test "a fix that was cleared can be a stray from a spell that started earlier" {
  track = timed([
    (3, 220.12), (9, 220.0), (67, 0.0), (75, 220.08), (76, 220.04), (124, 220.12), (125, 0.0),
    (126, 1.0), (127, 2.0),
  ])
  expect letters(track) == ". S Q FS S Q F . ."
  expect letters(track, limits: Limits { still_hours: 99 }) == ". . Q X X XQ . . ."
}

test "a fast step that never comes back is noticed, and nobody is doubted" {
  expect letters(hourly([0, 1, 0, 1, 30, 31, 30, 31])) == ". . . . F . . ."
}

// The letters under a highest DOP of 5, where the fixes on these lines report 9 and the rest 5.
fn screened(track: [Fix], poor: [Int]) -> Text {
  reported = track.map(fix => Fix { ..fix, dop: if poor.has(fix.line) { 9.0 } else { 5.0 } })
  letters(reported, limits: Limits { highest_dop: 5.0 })
}

test "a DOP is doubted only if there is one, and it's over the limit" {
  expect screened(hourly([0, 1, 2, 3]), [1, 3]) == "D . D ."
  expect screened(hourly([0]), [1]) == "D"
  expect screened([], []) == ""
  expect letters(hourly([0, 1]), limits: Limits { highest_dop: 0.1 }) == ". ."
}

test "a leap and a repeat keep their own marks, and a high DOP still ends a silence" {
  track = timed([(0, 0.0), (1, 30.0), (2, 2.0), (3, 3.0), (3, 3.0), (50, 4.0)])
  expect screened(track, [2, 5, 6]) == ". X . . R DQ"
  expect screened(track, [4]) == ". X . D R Q"
  expect screened(hourly([0, 1, 30, 31, 2, 3]), [2, 5]) == ". D X X D ."
}

test "a fast step is measured without the fixes that have a high DOP" {
  track = hourly([0, 1, 0, 1, 30, 31, 30, 31])
  expect screened(track, [5]) == ". . . . D F . ."
  expect screened(track, [5, 6, 7, 8]) == ". . . . D D D D"
}

test "a lone wild fix's neighbors aren't doubted for their DOP" {
  expect screened(hourly([0, 1, 30, 2, 3]), [1, 2, 3, 4, 5]) == "D . X . D"
}

test "a high DOP doesn't hand its fast step to a lone wild fix's neighbor" {
  track = timed([(0, 0.0), (1, 12.0), (2, 14.0), (3, 35.0), (10, 1.0)])
  expect screened(track, [2]) == ". F . X ."
  expect screened(track, [1, 2]) == "D D . X ."
}

test "a den with a poor view of the sky is still flagged, and only a stray from it is doubted" {
  track = timed([(0, 5.0), (8, 0.0), (14, 2.0), (20, 0.09), (32, 0.0), (40, 5.0)])
  expect screened(track, [1, 2, 3, 4, 5, 6]) == "D S D S S D"
}

test "two strays with a high DOP don't hide the stillness around them" {
  track = timed([(0, 0.0), (6, 0.0), (12, 2.0), (18, 2.0), (24, 0.0)])
  expect screened(track, []) == ". . . . ."
  expect screened(track, [3, 4]) == "S S D D S"
}

test "three leaps that were cleared as a spell aren't doubted for their DOP, even if unflagged" {
  track = timed([
    (3, 220.12), (9, 220.0), (67, 0.0), (75, 220.08), (76, 220.04), (124, 220.12), (125, 0.0),
    (126, 1.0), (127, 2.0),
  ])
  expect screened(track, [4, 5, 6]) == ". S Q FS S Q F . ."
}

type Gap = Int where 0 <= it <= 3
type Kilometer = Int where -12 <= it <= 12

test "a leap is always faster than the top speed, and sound fixes never share a time" (
  steps: List<(Gap, Kilometer)>,
) {
  var hour = 0, stops = List<(Int, F64)>()
  for (gap, kilometer) in steps {
    hour += gap
    stops.push((hour, F64(kilometer)))
  }

  all = mark(timed(stops), Limits {})
  for marked in all {
    if marked.doubt is some(:leap(step)) { expect step.speed > 4.0 and step.speed.is_finite() }
  }

  times = all.filter(it => it.doubt is none).map(it => it.fix.time.ms())
  expect Set.of(times).size == times.size
}

test "at any spacing, a fix that's out of reach takes the blame from the one whose time it has" (
  seed: u32,
  comes_first: Bool,
) {
  var rng = random.new(seed)
  sound = amble(edit rng)
  for at, twin in sound {
    wild = Fix { ..moved(twin, 30.0 * rng.float(), edit rng), line: 0 }
    if not sound.any(fix => fix.time != wild.time and is_too_fast(fix, wild, 4.0)) { continue }
    var track = copy sound
    track.insert(if comes_first { at } else { at + 1 }, wild)
    for marked in mark(track, Limits {}) {
      expect (marked.doubt is not none) == (marked.fix.line == 0)
    }
  }
}
