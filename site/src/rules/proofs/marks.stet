// The harms that the marks must never do, from the biologist's side.
part of marks

// Take a believable track, and throw one fix out of reach of its neighbors. That fix is a leap, and
// nothing but its own DOP is held against any other, near or far.
pub proof fn only_the_thrown_fix_is_marked(track: [Fix], wild: Int, limits: Limits) {
  require 0 < wild < track.size - 1
  require every later in 0..track.size {
    every earlier in 0..later { track[earlier].time < track[later].time }
  }

  require every a in 0..track.size {
    every b in 0..track.size {
      a == b or a == wild or b == wild or not is_too_fast(track[a], track[b], limits.top_speed)
    }
  }

  require is_too_fast(track[wild - 1], track[wild], limits.top_speed)
  require is_too_fast(track[wild], track[wild + 1], limits.top_speed)

  claim every i, marked in mark(track, limits) {
    if i == wild { is_leap(marked) } else { is_blameless(marked) or has_high_dop(marked) }
  }

  spec all = mark(track, limits)
  spec route = route_of(track, limits.top_speed)
  prove is_in_order(track)

  // No time is repeated, so the route is the whole track.
  prove every at, original in route.originals { original == at }
  prove route.positions.size == track.size and every i, at in route.positions { at == i }
  prove is_wild_alone(route.fixes, wild, limits.top_speed)
  prove is_leap(all[wild])
}

// No highest DOP puts a den up for excluding. A fix that's flagged as still with no limit isn't
// doubted under any.
pub proof fn no_limit_doubts_a_still_fix(track: [Fix], limits: Limits, highest_dop: Dop) {
  require limits.highest_dop is none

  spec screened = mark(track, Limits { ..limits, highest_dop })
  claim every i, marked in mark(track, limits) {
    if is_still(marked) { screened[i].doubt is none }
  }
}

spec fn is_within_flagged_spell(fix: Fix, all: [Marked]) -> Bool {
  any first in all {
    any last in all {
      first.fix.time <= fix.time <= last.fix.time and has_spell(last.notices, first.fix, last.fix)
    }
  }
}

// No stillness is missed. Take any undoubted fix from which a spell would count. It falls within
// the time of a spell that's flagged.
pub proof fn no_stillness_is_missed(track: [Fix], start: Int, end: Int, limits: Limits) {
  spec undoubted = sound_positions(all_doubts(track, limits.for_doubts()))
  spec fixes = undoubted.map(at => track[at])

  require is_in_order(track), is_spell(fixes, start, end, limits.still())

  claim if spell_of_each(fixes, limits.still()) returns _ {
    is_within_flagged_spell(fixes[start], mark(track, limits))
  }

  spec spells = spell_of_each(fixes, limits.still())
  prove is_in_order(fixes)
  prove every i, it in spells {
    if it is some(spell) and 0 <= spell.first <= start <= i and spell.last == i {
      is_within_flagged_spell(fixes[start], mark(track, limits))
    }
  }
}
