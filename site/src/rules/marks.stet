// Marks each fix of a track. A doubt says that the position may be wrong. A notice only asks for
// attention, and is a separate type so that nothing which ranks or excludes can be given one.
import json { Json }
import ./fixes {
  Fix, Speed, hours_between, is_in_order, is_too_fast, meters_between, speed_between,
}
import ./leaps {
  find_leaps, is_lone_wild, is_resting, is_wild_alone, sound_neighbors, without_spells,
}
import ./repeats { find_originals, route_of }
import ./stillness { Spell, StillLimits, is_spell, is_spell_of_three, spell_of_each }

part high_dops
part proofs/marks

pub type Hours = Int where 1 <= it <= 9999, "Enter whole hours, from 1 to 9999."
pub type Meters = Int where 1 <= it <= 9999, "Enter whole meters, from 1 to 9999."

pub data Limits {
  top_speed: Speed = 4.0,
  silence_hours: Hours = 36,  // A collar that reports once a day stays under this.
  still_meters: Meters = 100,
  still_hours: Hours = 24,
  highest_dop: Dop? = none,
}

pub Limits is Json

fn Limits.still(self) -> StillLimits {
  StillLimits { meters: F64(@still_meters), span: 1h * @still_hours }
}

// The limits that have a say in which fixes are doubted.
data DoubtLimits { top_speed: Speed, still: StillLimits, highest_dop: Dop? }

fn Limits.for_doubts(self) -> DoubtLimits {
  DoubtLimits { top_speed: @top_speed, still: @still(), highest_dop: @highest_dop }
}

// The speed is in kilometers an hour.
pub data Step { meters: F64, speed: F64 }

pub type Doubt = leap(Step) | repeat(of_line: Int, meters: F64) | high_dop(F64)

pub type Notice =
  | silence(hours: F64)  // This is on the fix that ends it.
  | stillness(first_line: Int, hours: F64)  // This is on every fix of the spell.
  | fast_step(Step)  // The step to this fix is too fast, and nothing says which end is wrong.

pub data Marked { fix: Fix, doubt: Doubt?, notices: List<Notice> }

spec fn is_leap(marked: Marked) -> Bool { marked.doubt is some(:leap(_)) }

spec fn is_repeat(marked: Marked) -> Bool { marked.doubt is some(:repeat(_, _)) }

spec fn has_high_dop(marked: Marked) -> Bool { marked.doubt is some(:high_dop(_)) }

spec fn has_fast_step(marked: Marked) -> Bool {
  any notice in marked.notices { notice is :fast_step(_) }
}

spec fn is_still(marked: Marked) -> Bool {
  any notice in marked.notices { notice is :stillness(_, _) }
}

spec fn has_spell(notices: [Notice], first: Fix, last: Fix) -> Bool {
  any notice in notices {
    identical(notice, Notice.stillness(first.line, hours_between(first, last)))
  }
}

// A silence or a spell of stillness says nothing against a fix.
spec fn is_blameless(marked: Marked) -> Bool { marked.doubt is none and not has_fast_step(marked) }

// This fix isn't doubted, and the step to it from the last such fix is too fast.
spec fn ends_fast_step(track: [Fix], doubts: [Doubt?], i: Int, top_speed: Speed) -> Bool {
  opaque

  0 <= i < min(track.size, doubts.size) and doubts[i] is none and any before in 0..i {
    doubts[before] is none
      and (every skipped in before + 1..i { doubts[skipped] is not none })
      and is_too_fast(track[before], track[i], top_speed)
  }
}

// The track is in order of time.
pub fn mark(track: [Fix], limits: Limits) -> List<Marked> {
  claim result.size == track.size
  claim every i in 0..track.size { identical(result[i].fix, track[i]) }

  // A lone wild fix takes the blame by itself. Its neighbors are the nearest that aren't repeats.
  spec route = route_of(find_originals(track, limits.top_speed))
  claim every i, marked in result { is_repeat(marked) == not route.has(i) }
  claim every i in 1..route.size - 1 {
    if is_wild_alone(route.map(at => track[at]), i, limits.top_speed) {
      is_leap(result[route[i]])
        and is_blameless(result[route[i - 1]])
        and is_blameless(result[route[i + 1]])
    }
  }

  // A leap is out of reach of a fix that's neither a leap nor a repeat.
  claim every marked in result {
    if is_leap(marked) {
      any sound in result {
        (sound.doubt is none or has_high_dop(sound))
          and is_too_fast(sound.fix, marked.fix, limits.top_speed)
      }
    }
  }

  // Of the fixes at any one time, all but one are repeats.
  claim if is_in_order(track) {
    every i, marked in result {
      is_repeat(marked) == any j, other in result {
        j != i and other.fix.time == marked.fix.time and not is_repeat(other)
      }
    }
  }

  // Once the doubtful fixes are skipped, a step is flagged just if it's too fast.
  claim every i, marked in result {
    has_fast_step(marked)
      == ends_fast_step(track, all_doubts(track, limits.for_doubts()), i, limits.top_speed)
  }

  claim every i, marked in result {
    (any notice in marked.notices { notice is :silence(_) })
      == (i > 0 and hours_between(track[i - 1], track[i]) > F64(limits.silence_hours))
  }

  // Spells are sought among all the undoubted fixes, and just the fixes in one are flagged with it.
  spec undoubted = sound_positions(all_doubts(track, limits.for_doubts()))
  spec fixes = undoubted.map(at => track[at])
  claim every i, spell in spell_of_each(fixes, limits.still()) {
    match spell {
      some(it) => has_spell(result[undoubted[i]].notices, fixes[it.first], fixes[it.last])
      none => not is_still(result[undoubted[i]])
    }
  }

  // A fix that's flagged as still is never doubted, for any cause.
  claim every marked in result {
    every notice in marked.notices {
      if notice is :stillness(_, _) { marked.doubt is none }
    }
  }

  // Stillness never causes a doubt, since a leap has to be one by the top speed alone.
  spec stops = route.map(at => track[at])
  spec astray = find_leaps(stops, limits.top_speed)
  claim every i, at in route { astray[i] or not is_leap(result[at]) }

  // Three such leaps in a row aren't doubted if they make a spell. No other is cleared, unless it's
  // just before a lone wild fix's neighbor.
  claim if is_in_order(track) {
    every i, at in route {
      if is_resting(stops, astray, i, limits.still()) {
        result[at].doubt is none
      } else if astray[i] {
        is_leap(result[at]) or is_wild_alone(stops, i + 2, limits.top_speed)
      }
    }
  }

  // A high DOP is the fix's own, and is over the limit.
  claim every i, marked in result {
    if marked.doubt is some(:high_dop(dop)) {
      identical(some(dop), track[i].dop) and is_over(track[i], limits.highest_dop)
    }
  }

  // The leaps and repeats are those that are found with no thought of DOP.
  spec by_motion = find_doubts(track, limits.top_speed, limits.still())
  claim every i, marked in result {
    if has_high_dop(marked) { by_motion[i] is none } else { identical(marked.doubt, by_motion[i]) }
  }

  // A fix that's over the limit is doubted, unless a rule for stillness or neighbors spares it.
  claim every i, marked in result {
    if is_in_order(track) and is_over(track[i], limits.highest_dop) and marked.doubt is none {
      may_be_spared(track, by_motion, i, limits.for_doubts())
    }
  }

  // What counts as silent has no say in which fixes are doubted.
  claim every i in 0..track.size {
    identical(result[i].doubt, all_doubts(track, limits.for_doubts())[i])
  }

  prove every i, at in route {
    if is_resting(stops, astray, i, limits.still()) {
      is_one_of_three(stops, i, limits.still()) and is_among_three(track, at, limits.for_doubts())
    }
  }

  doubts = all_doubts(track, limits.for_doubts())
  still = find_stillness(track, doubts, limits.still())
  List.filled_by(track.size, i => Marked {
    fix: track[i],
    doubt: doubts[i],
    notices: notices_at(track, doubts, still, i, limits),
  })
}

// The first rule from the biologist's side. Take a believable track, and throw one fix out of reach
// of its neighbors. That fix is a leap, and nothing but its own DOP is held against any
// other, near or far.
pub proof fn only_the_thrown_fix_is_marked(track: [Fix], wild: Int, limits: Limits) {
  require 0 < wild < track.size - 1
  require every later in 0..track.size {
    every earlier in 0..later { track[earlier].time < track[later].time }
  }

  require every a in 0..track.size {
    every b in 0..track.size {
      a == b or a == wild or b == wild or not is_too_fast(track[a], track[b], limits.top_speed)
    }
  }

  require is_too_fast(track[wild - 1], track[wild], limits.top_speed)
  require is_too_fast(track[wild], track[wild + 1], limits.top_speed)

  claim every i, marked in mark(track, limits) {
    if i == wild { is_leap(marked) } else { is_blameless(marked) or has_high_dop(marked) }
  }

  spec all = mark(track, limits)
  spec route = route_of(find_originals(track, limits.top_speed))
  prove is_in_order(track)

  // No time is repeated, so the route is the whole track.
  prove every at, original in find_originals(track, limits.top_speed) { original == at }
  prove route.size == track.size and every i, at in route { at == i }
  prove is_wild_alone(route.map(at => track[at]), wild, limits.top_speed)
  prove is_leap(all[wild])
}

// No highest DOP puts a den up for excluding. A fix that's flagged as still with no limit isn't
// doubted under any.
pub proof fn no_limit_doubts_a_still_fix(track: [Fix], limits: Limits, highest_dop: Dop) {
  require limits.highest_dop is none

  spec screened = mark(track, Limits { ..limits, highest_dop })
  claim every i, marked in mark(track, limits) {
    if is_still(marked) { screened[i].doubt is none }
  }
}

spec fn is_within_flagged_spell(fix: Fix, all: [Marked]) -> Bool {
  any first in all {
    any last in all {
      first.fix.time <= fix.time <= last.fix.time and has_spell(last.notices, first.fix, last.fix)
    }
  }
}

// No stillness is missed. Take any undoubted fix from which a spell would count. It falls within
// the time of a spell that's flagged.
pub proof fn no_stillness_is_missed(track: [Fix], start: Int, end: Int, limits: Limits) {
  spec undoubted = sound_positions(all_doubts(track, limits.for_doubts()))
  spec fixes = undoubted.map(at => track[at])

  require is_in_order(track), is_spell(fixes, start, end, limits.still())

  claim if spell_of_each(fixes, limits.still()) returns _ {
    is_within_flagged_spell(fixes[start], mark(track, limits))
  }

  spec spells = spell_of_each(fixes, limits.still())
  prove is_in_order(fixes)
  prove every i, it in spells {
    if it is some(spell) and 0 <= spell.first <= start <= i and spell.last == i {
      is_within_flagged_spell(fixes[start], mark(track, limits))
    }
  }
}

fn all_doubts(track: [Fix], limits: DoubtLimits) -> List<Doubt?> {
  with_high_dops(track, find_doubts(track, limits.top_speed, limits.still), limits)
}

// Finds the leaps and the repeats.
fn find_doubts(track: [Fix], top_speed: Speed, still: StillLimits) -> List<Doubt?> {
  spec stops = route_of(find_originals(track, top_speed))
  claim result.size == track.size
  claim every i in 1..stops.size - 1 {
    if is_wild_alone(stops.map(at => track[at]), i, top_speed) {
      result[stops[i]] is some(:leap(_))
        and result[stops[i - 1]] is none
        and result[stops[i + 1]] is none
        and not ends_fast_step(track, result, stops[i - 1], top_speed)
        and not ends_fast_step(track, result, stops[i + 1], top_speed)
    }
  }

  claim every at, original in find_originals(track, top_speed) {
    (result[at] is some(:repeat(_, _))) == (original != at)
  }

  claim every doubt in result { doubt is not some(:high_dop(_)) }
  claim every at, doubt in result {
    if doubt is some(:leap(_)) {
      any sound in 0..track.size {
        result[sound] is none and is_too_fast(track[sound], track[at], top_speed)
      }
    }
  }

  spec route_fixes = stops.map(at => track[at])
  spec by_speed = find_leaps(route_fixes, top_speed)
  claim every i, at in stops { by_speed[i] or result[at] is none }
  claim if is_in_order(track) {
    every i, at in stops {
      if is_resting(route_fixes, by_speed, i, still) {
        result[at] is none
      } else if by_speed[i] {
        result[at] is some(:leap(_)) or is_wild_alone(route_fixes, i + 2, top_speed)
      }
    }
  }

  originals = find_originals(track, top_speed)
  var doubts = List.filled_by(track.size, at => repeat_doubt(track, at, originals[at]))
  route = route_of(originals)
  fixes = route.map(at => track[at])
  astray = find_leaps(fixes, top_speed)
  leaps = without_spells(fixes, astray, top_speed, still)
  for i, at in route {
    invariant every k, stop in route {
      if k < i and leaps[k] { doubts[stop] is some(:leap(_)) } else { doubts[stop] is none }
    }

    invariant every k, original in originals { original == k or doubts[k] is some(:repeat(_, _)) }

    // A leap may be close to a spell that was cleared, so its step isn't measured from there.
    if leaps[i] { doubts[at] = Doubt.leap(leap_step(fixes, astray, i)) }
  }

  prove is_route(track, doubts, route, fixes, leaps)
  prove every i in 1..route.size - 1 {
    if is_wild_alone(fixes, i, top_speed) {
      not ends_fast_step(track, doubts, route[i - 1], top_speed)
        and not ends_fast_step(track, doubts, route[i + 1], top_speed)
    }
  } by {
    no_fast_step(track, doubts, route, fixes, leaps, i - 1, top_speed)
    no_fast_step(track, doubts, route, fixes, leaps, i + 1, top_speed)
  }

  doubts
}

fn repeat_doubt(track: [Fix], at: Int, original: Int) -> Doubt? {
  if original == at { return none }
  Doubt.repeat(track[original].line, meters_between(track[original], track[at]))
}

// The faster of a leap's steps to the sound fixes on either side.
fn leap_step(track: [Fix], leaps: [Bool], i: Int) -> Step {
  sides = sound_neighbors(leaps, i).map(at => step_between(track[at], track[i]))
  sides.max_by(step => step.speed) else panic("a leap is from a sound fix")
}

fn step_between(a: Fix, b: Fix) -> Step {
  Step { meters: meters_between(a, b), speed: speed_between(a, b) }
}

// The spell of stillness that a fix is in.
data Still { first_line: Int, hours: F64 }

fn notices_at(
  track: [Fix],
  doubts: [Doubt?],
  still: Map<Int, Still>,
  i: Int,
  limits: Limits,
) -> List<Notice> {
  claim (any notice in result { notice is :fast_step(_) })
    == ends_fast_step(track, doubts, i, limits.top_speed)

  claim (any notice in result { notice is :silence(_) })
    == (silence_before(track, i, limits) is not none)
  claim doubts[i] is none or every notice in result { notice is :silence(_) }
  claim if doubts[i] is none and still.get(i) is some(it) {
    any notice in result { identical(notice, Notice.stillness(it.first_line, it.hours)) }
  } else {
    every notice in result { notice is not :stillness(_, _) }
  }

  var notices = List<Notice>()
  if silence_before(track, i, limits) is some(hours) { notices.push(:silence(hours)) }
  if doubts[i] is not none { return notices }

  if fast_step_to(track, doubts, i, limits.top_speed) is some(step) {
    notices.push(:fast_step(step))
  }

  if still.get(i) is some(spell) { notices.push(:stillness(spell.first_line, spell.hours)) }

  notices
}

// The step to this fix from the last one that isn't doubted, if it's too fast.
fn fast_step_to(track: [Fix], doubts: [Doubt?], i: Int, top_speed: Speed) -> Step? {
  claim if 0 <= i < min(track.size, doubts.size) and doubts[i] is none {
    (result is not none) == ends_fast_step(track, doubts, i, top_speed)
  }

  before = try doubts[..i].find_last_where(doubt => doubt is none)
  if is_too_fast(track[before], track[i], top_speed) {
    step_between(track[before], track[i])
  } else {
    none
  }
}

// Even a doubtful fix shows that the collar wasn't silent.
fn silence_before(track: [Fix], i: Int, limits: Limits) -> F64? {
  if i == 0 { return none }
  gap = hours_between(track[i - 1], track[i])
  if gap > F64(limits.silence_hours) { gap } else { none }
}

// The positions of the fixes that aren't doubted, in order.
fn sound_positions(doubts: [Doubt?]) -> List<Int> {
  claim every at in result { 0 <= at < doubts.size and doubts[at] is none }
  claim every at, doubt in doubts { doubt is not none or result.has(at) }
  claim every later in 0..result.size {
    every earlier in 0..later { result[earlier] < result[later] }
  }

  var positions = List<Int>()
  for at, doubt in doubts {
    if doubt is none { positions.push(at) }
  }

  positions
}

// Gives the spell of each position that's in one.
fn find_stillness(track: [Fix], doubts: [Doubt?], limits: StillLimits) -> Map<Int, Still> {
  spec stops = sound_positions(doubts)
  spec sound_fixes = stops.map(at => track[at])
  claim every i, spell in spell_of_each(sound_fixes, limits) {
    identical(result.get(stops[i]), spell.map(it => still_of(sound_fixes, it)))
  }

  sound = sound_positions(doubts)
  fixes = sound.map(at => track[at])
  spells = spell_of_each(fixes, limits)
  var still = Map<Int, Still>()
  for i, at in sound {
    invariant every k, stop in sound {
      if k < i {
        identical(still.get(stop), spells[k].map(it => still_of(fixes, it)))
      } else {
        not still.has(stop)
      }
    }

    if spells[i] is some(spell) { still[at] = still_of(fixes, spell) }
  }

  still
}

fn still_of(fixes: [Fix], spell: Spell) -> Still {
  (first, last) = (fixes[spell.first], fixes[spell.last])
  Still { first_line: first.line, hours: hours_between(first, last) }
}
