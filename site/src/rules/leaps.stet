// Decides which fixes take the blame for steps that are too fast. Every step has two ends, so a
// plain speed filter would mark a wild fix's neighbors along with it.
import ./fixes { Fix, Speed, is_in_order, is_too_fast, meters_between, speed_between }
import ./stillness { StillLimits, is_spell, is_spell_of_three }

// More fixes than this in a row are taken for a place where the collar really was.
const longest_stray_run = 3

const glaring_ratio = 3.0

// What the claims mean by a lone wild fix. It's kept apart from the code's `is_lone_wild`, so that
// a slip there can't change the rule too.
pub spec fn is_wild_alone(track: [Fix], i: Int, top_speed: Speed) -> Bool {
  if i < 1 or i + 1 >= track.size { return false }
  if i >= 2 and is_too_fast(track[i - 2], track[i - 1], top_speed) { return false }
  if i + 2 < track.size and is_too_fast(track[i + 1], track[i + 2], top_speed) { return false }
  is_too_fast(track[i - 1], track[i], top_speed)
    and is_too_fast(track[i], track[i + 1], top_speed)
    and not is_too_fast(track[i - 1], track[i + 1], top_speed)
}

// A lone wild fix takes the blame by itself.
spec fn blames_wild_alone(track: [Fix], leaps: [Bool], top_speed: Speed) -> Bool {
  leaps.size == track.size and every i in 1..track.size - 1 {
    if is_wild_alone(track, i, top_speed) { leaps[i] and not leaps[i - 1] and not leaps[i + 1] }
  }
}

// Nor is the neighbor before it left at the end of a fast step, once the leaps are skipped.
spec fn strands_no_neighbor(track: [Fix], leaps: [Bool], top_speed: Speed) -> Bool {
  leaps.size == track.size and every i in 1..track.size - 1 {
    every before in 0..i - 1 {
      if is_wild_alone(track, i, top_speed)
          and not leaps[before]
          and every skipped in before + 1..i - 1 { leaps[skipped] } {
        not is_too_fast(track[before], track[i - 1], top_speed)
      }
    }
  }
}

// Says of each fix whether it's a leap. The track is in order of time, with no time repeated.
pub fn find_leaps(track: [Fix], top_speed: Speed) -> List<Bool> {
  claim result.size == track.size
  claim blames_wild_alone(track, result, top_speed)
  claim strands_no_neighbor(track, result, top_speed)

  // No fix is blamed unless it's out of reach of one that isn't.
  claim every i in 0..track.size {
    if result[i] {
      any sound in 0..track.size {
        not result[sound] and is_too_fast(track[sound], track[i], top_speed)
      }
    }
  }

  lone = List.filled_by(track.size, i => is_lone_wild(track, i, top_speed))
  trusted = trusted_lines(track, lone, top_speed)
  suspects = List.filled_by(track.size, i => {
    is_beside_lone = (i > 0 and lone[i - 1]) or (i + 1 < lone.size and lone[i + 1])
    lone[i] or not (is_beside_lone or trusted.has(track[i].line))
  })

  // A fix may have been suspected only because of others that turned out to be wrong themselves.
  blamed = List.filled_by(
    track.size,
    i => lone[i] or (suspects[i] and is_out_of_reach(track, suspects, i, top_speed)),
  )

  sparing_neighbors(track, blamed, top_speed)
}

// This fix is one of three leaps in a row that make a spell by themselves.
pub spec fn is_resting(track: [Fix], leaps: [Bool], i: Int, still: StillLimits) -> Bool {
  any first in max(0, i - 2)..=min(i, leaps.size - 3) {
    leaps[first]
      and leaps[first + 1]
      and leaps[first + 2]
      and is_spell(track, first, first + 2, still)
  }
}

// Clears any three leaps in a row that make a spell by themselves, since the collar may have been
// carried there.
pub fn without_spells(
  track: [Fix],
  leaps: [Bool],
  top_speed: Speed,
  still: StillLimits,
) -> List<Bool> {
  proved require leaps.size == track.size and blames_wild_alone(track, leaps, top_speed)
  claim result.size == track.size
  claim every i, is_leap in result { leaps[i] or not is_leap }
  claim blames_wild_alone(track, result, top_speed)
  claim strands_no_neighbor(track, result, top_speed)

  claim if is_in_order(track) {
    every i, is_leap in result {
      if is_resting(track, leaps, i, still) {
        not is_leap
      } else if leaps[i] {
        is_leap or is_wild_alone(track, i + 2, top_speed)
      }
    }
  }

  starts = List.filled_by(track.size, i => {
    leaps[i..] is [true, true, true, ..] and is_spell_of_three(track, i, still)
  })

  blamed = List.filled_by(track.size, i => leaps[i] and not starts[max(0, i - 2)..=i].has(true))
  sparing_neighbors(track, blamed, top_speed)
}

// A fix isn't blamed if that would only pass a fast step on to a lone wild fix's neighbor.
fn sparing_neighbors(track: [Fix], blamed: [Bool], top_speed: Speed) -> List<Bool> {
  List.filled_by(track.size, i => {
    blamed[i]
      and not (is_lone_wild(track, i + 2, top_speed)
        and is_stranded(track, blamed, i + 1, top_speed))
  })
}

// Whether the step to this fix, from the last one that isn't blamed, is too fast.
fn is_stranded(track: [Fix], blamed: [Bool], i: Int, top_speed: Speed) -> Bool {
  before = blamed[..i].find_last_where(it => not it) else return false
  is_too_fast(track[before], track[i], top_speed)
}

fn is_out_of_reach(track: [Fix], suspects: [Bool], i: Int, top_speed: Speed) -> Bool {
  sound_neighbors(suspects, i).any(at => is_too_fast(track[at], track[i], top_speed))
}

// The nearest position on each side that isn't blamed, where there is one.
pub fn sound_neighbors(blamed: [Bool], i: Int) -> List<Int> {
  var found = List<Int>()
  if blamed[..i].find_last_where(it => not it) is some(before) { found.push(before) }
  if blamed[i..].find(false) is some(ahead) { found.push(i + ahead) }
  found
}

// The steps to and from this fix are too fast, and the track around it is believable without it.
pub fn is_lone_wild(track: [Fix], i: Int, top_speed: Speed) -> Bool {
  0 < i < track.size - 1
    and is_too_fast(track[i - 1], track[i], top_speed)
    and is_too_fast(track[i], track[i + 1], top_speed)
    and not is_too_fast(track[i - 1], track[i + 1], top_speed)
    and (i < 2 or not is_too_fast(track[i - 2], track[i - 1], top_speed))
    and (i + 2 >= track.size or not is_too_fast(track[i + 1], track[i + 2], top_speed))
}

// This would be a lone wild fix, but for a fast step beside it that's far shorter than its own.
fn is_glaring(track: [Fix], i: Int, top_speed: Speed) -> Bool {
  if i < 1 or i + 1 >= track.size or not is_lone_wild(track[i - 1..=i + 1], 1, top_speed) {
    return false
  }

  leap = min(meters_between(track[i - 1], track[i]), meters_between(track[i], track[i + 1]))
  (i < 2 or leap > glaring_ratio * meters_between(track[i - 2], track[i - 1]))
    and (i + 2 >= track.size or leap > glaring_ratio * meters_between(track[i + 1], track[i + 2]))
}

// What has to speak against a run of fixes, from the strongest case to the weakest.
type Evidence =
  | both_steps_and_witness  // As below, and the track carries on believably afterward.
  | both_steps  // The steps out and back are both too fast.
  | one_step  // Only one is, as happens beside a silence.
  | sheer_distance  // The track is too fast even without the run, but that goes much farther.

// Clears away the tangles that aren't lone wild fixes. The strongest cases go first, since each
// may account for a step that would otherwise be held against a sound fix.
fn trusted_lines(track: [Fix], lone: [Bool], top_speed: Speed) -> Set<Int> {
  var rest = List<Fix>()
  for i, fix in track {
    if not lone[i] and not is_glaring(track, i, top_speed) { rest.push(fix) }
  }

  for evidence in Evidence.all {
    if is_believable(rest, top_speed) { break }
    for length in 1..=longest_stray_run {
      rest = without_excursions(rest, length, evidence, top_speed)
    }
  }

  start = stray_start(rest, top_speed)
  end = rest.size - stray_start(rest[start..].reversed(), top_speed)
  Set.of(rest[start..end].map(fix => fix.line))
}

fn without_excursions(
  track: [Fix],
  length: Int,
  evidence: Evidence,
  top_speed: Speed,
) -> List<Fix> {
  var kept = List<Fix>(), at = 0
  while at < track.size {
    if is_excursion(kept, track[at..], length, evidence, top_speed) { at += length }
    kept.push(track[at])
    at += 1
  }

  kept
}

// Whether the first `length` fixes that are ahead go out from those behind, and come back.
fn is_excursion(
  behind: [Fix],
  ahead: [Fix],
  length: Int,
  evidence: Evidence,
  top_speed: Speed,
) -> Bool {
  before = behind.last() else return false
  after = ahead.get(length) else return false
  run = ahead[..length]
  if not run.all(fix => is_astray(before, fix, after, top_speed)) { return false }

  can_skip = not is_too_fast(before, after, top_speed)
  are_both_fast =
    is_too_fast(before, run[0], top_speed) and is_too_fast(run[length - 1], after, top_speed)
  has_witness = ahead.get(length + 1) is some(next) and not is_too_fast(after, next, top_speed)
  match evidence {
    :both_steps_and_witness => can_skip and are_both_fast and has_witness
    :both_steps => can_skip and are_both_fast
    :one_step if not can_skip => false
    :one_step if is_too_fast(before, run[0], top_speed) =>
      is_worse_end([after], run.reversed(), behind[max(0, behind.size - 2)..].reversed())
    :one_step => is_worse_end([before], run, ahead[length..])
    :sheer_distance =>
      are_both_fast and run.all(fix => sticks_out(before, fix, after, glaring_ratio))
  }
}

// One fast step leads from the run to the first fix beyond it, and either end could be the wrong
// one. This says whether the track is at least as slow without the run as without that fix.
fn is_worse_end(behind: [Fix], run: [Fix], beyond: [Fix]) -> Bool {
  next = beyond[1..min(2, beyond.size)]
  fastest_step(behind + [beyond[0]] + next) <= fastest_step(behind + run + next)
}

fn fastest_step(track: [Fix]) -> F64 {
  var fastest = 0.0
  for i in 1..track.size {
    fastest = max(fastest, speed_between(track[i - 1], track[i]))
  }

  fastest
}

// A fix that's out of reach on one side only must also stick out, or it's just a hurried step along
// the way.
fn is_astray(before: Fix, fix: Fix, after: Fix, top_speed: Speed) -> Bool {
  match (is_too_fast(before, fix, top_speed), is_too_fast(fix, after, top_speed)) {
    (true, true) => true
    (false, false) => false
    else => sticks_out(before, fix, after, 1.0)
  }
}

// Whether a fix is more than `ratio` times as far from its neighbors as they are from each other.
fn sticks_out(before: Fix, fix: Fix, after: Fix, ratio: F64) -> Bool {
  min(meters_between(before, fix), meters_between(fix, after))
    > ratio * meters_between(before, after)
}

// Counts the fixes at the start that can't reach the rest, such as tests at the factory. They have
// no way back to show, so they're blamed only if more believable fixes than that follow them.
fn stray_start(track: [Fix], top_speed: Speed) -> Int {
  for count in reverse 1..=longest_stray_run {
    if track.size <= 2 * count { continue }
    is_cut_off = track[..count].all(fix => is_too_fast(fix, track[count], top_speed))
    if is_cut_off
        and is_believable(track[count..=2 * count], top_speed)
        and is_worse_end([], track[..count], track[count..]) {
      return count
    }
  }

  0
}

fn is_believable(track: [Fix], top_speed: Speed) -> Bool {
  for i in 1..track.size {
    if is_too_fast(track[i - 1], track[i], top_speed) { return false }
  }

  true
}
