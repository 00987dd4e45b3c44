// Marks each fix of a track. A doubt says that the position may be wrong. A notice only asks for
// attention, and is a separate type so that nothing which ranks or excludes can be given one.
import json { Json }
import ./fixes { Fix, Speed, hours_between, is_too_fast, meters_between, speed_between }
import ./leaps { find_leaps, sound_neighbors }
import ./repeats { find_originals }
import ./stillness { find_spells }

pub type Hours = Int where 1 <= it <= 9999, "Enter whole hours, from 1 to 9999."
pub type Meters = Int where 1 <= it <= 9999, "Enter whole meters, from 1 to 9999."

pub data Limits {
  top_speed: Speed = 4.0,
  silence_hours: Hours = 36,  // A collar that reports once a day stays under this.
  still_meters: Meters = 100,
  still_hours: Hours = 24,
}

pub Limits is Json

// The speed is in kilometers an hour.
pub data Step { meters: F64, speed: F64 }

pub type Doubt = leap(Step) | repeat(of_line: Int, meters: F64)

pub type Notice =
  | silence(hours: F64)  // This is on the fix that ends it.
  | stillness(first_line: Int, hours: F64)  // This is on every fix of the spell.
  | jump(Step)  // The step to this fix is too fast, and nothing says which end is wrong.

pub data Marked { fix: Fix, doubt: Doubt?, notices: List<Notice> }

// The track is in order of time.
pub fn mark(track: [Fix], limits: Limits) -> List<Marked> {
  claim result.size == track.size
  claim every i in 0..track.size { identical(result[i].fix, track[i]) }

  // What counts as still or silent has no say in which fixes are doubted.
  claim every i in 0..track.size {
    identical(result[i].doubt, find_doubts(track, limits.top_speed)[i])
  }

  doubts = find_doubts(track, limits.top_speed)
  still = find_stillness(track, doubts, limits)
  List.filled_by(track.size, i => Marked {
    fix: track[i],
    doubt: doubts[i],
    notices: notices_at(track, doubts, still, i, limits),
  })
}

fn find_doubts(track: [Fix], top_speed: Speed) -> List<Doubt?> {
  var doubts = List<Doubt?>(), originals = List<Int>()
  for i, original in find_originals(track) {
    if original == i {
      originals.push(i)
      doubts.push(none)
    } else {
      doubts.push(Doubt.repeat(track[original].line, meters_between(track[original], track[i])))
    }
  }

  for i, step in leap_steps(originals.map(at => track[at]), top_speed) {
    doubts[originals[i]] = Doubt.leap(step)
  }

  doubts
}

// For the position of each leap, gives the faster of its steps to the sound fixes on either side.
fn leap_steps(track: [Fix], top_speed: Speed) -> Map<Int, Step> {
  leaps = find_leaps(track, top_speed)
  var steps = Map<Int, Step>()
  for i, is_leap in leaps {
    if not is_leap { continue }
    sides = sound_neighbors(leaps, i).map(at => step_between(track[at], track[i]))
    steps[i] = sides.max_by(step => step.speed) else panic("a leap is from a sound fix")
  }

  steps
}

fn step_between(a: Fix, b: Fix) -> Step {
  Step { meters: meters_between(a, b), speed: speed_between(a, b) }
}

// The spell of stillness that a fix is in.
data Still { first_line: Int, hours: F64 }

fn notices_at(
  track: [Fix],
  doubts: [Doubt?],
  still: Map<Int, Still>,
  i: Int,
  limits: Limits,
) -> List<Notice> {
  var notices = List<Notice>()
  if silence_before(track, i, limits) is some(hours) { notices.push(:silence(hours)) }
  if doubts[i] is not none { return notices }

  if doubts[..i].find_last_where(doubt => doubt is none) is some(before)
      and is_too_fast(track[before], track[i], limits.top_speed) {
    notices.push(:jump(step_between(track[before], track[i])))
  }

  if still.get(track[i].line) is some(spell) {
    notices.push(:stillness(spell.first_line, spell.hours))
  }

  notices
}

// Even a doubtful fix shows that the collar wasn't silent.
fn silence_before(track: [Fix], i: Int, limits: Limits) -> F64? {
  if i == 0 { return none }
  gap = hours_between(track[i - 1], track[i])
  if gap > F64(limits.silence_hours) { gap } else { none }
}

// Gives the spell of each line that's in one.
fn find_stillness(track: [Fix], doubts: [Doubt?], limits: Limits) -> Map<Int, Still> {
  var still = Map<Int, Still>(), stretch = List<Fix>()
  for i, fix in track {
    // The animal could have gone anywhere meanwhile, so no stillness lasts through a silence.
    if silence_before(track, i, limits) is not none {
      add_stillness(edit still, stretch, limits)
      stretch.clear()
    }

    if doubts[i] is none { stretch.push(fix) }
  }

  add_stillness(edit still, stretch, limits)
  still
}

fn add_stillness(edit still: Map<Int, Still>, stretch: [Fix], limits: Limits) {
  for spell in find_spells(stretch, F64(limits.still_meters), F64(limits.still_hours)) {
    (first, last) = (stretch[spell.first], stretch[spell.last])
    for fix in stretch[spell.first..=spell.last] {
      still[fix.line] = Still { first_line: first.line, hours: hours_between(first, last) }
    }
  }
}
