// Finds spells in which the collar hardly moved.
import ./fixes { Fix, is_in_order, meters_between }

// Two fixes in one place may only be two visits.
const fewest_fixes = 3

// A spell stays within `meters` of its first fix for at least `span`.
pub data StillLimits { meters: F64, span: Duration } where span > 0s

// The positions in the track of a spell's first and last fixes. Strays between them aren't in it.
pub data Spell { first: Int, last: Int }

// What the claims mean by a spell that counts, though it may run on past `last`. It's kept apart
// from the code, so that a slip there can't change the rule too.
pub spec fn is_spell(track: [Fix], first: Int, last: Int, limits: StillLimits) -> Bool {
  0 <= first < last < track.size
    and track[last].time - track[first].time >= limits.span
    and is_near(track[first], track[last], limits)
    and (any middle in first + 1..last { is_near(track[first], track[middle], limits) })
    and every at in first + 1..last {
      is_near(track[first], track[at], limits) or is_near(track[first], track[at + 1], limits)
    }
}

// It counts, and runs until there are two strays in a row or the track ends.
spec fn is_whole_spell(track: [Fix], spell: Spell, limits: StillLimits) -> Bool {
  is_spell(track, spell.first, spell.last, limits)
    and every at in spell.last + 1..min(spell.last + 3, track.size) {
      not is_near(track[spell.first], track[at], limits)
    }
}

spec fn is_near(start: Fix, fix: Fix, limits: StillLimits) -> Bool {
  not (meters_between(start, fix) > limits.meters)
}

spec fn is_member(track: [Fix], at: Int, spell: Spell, limits: StillLimits) -> Bool {
  0 <= spell.first <= at <= spell.last < track.size
    and is_near(track[spell.first], track[at], limits)
}

// Each fix has the spell that it's a member of, if there is one.
spec fn has_members(found: [Spell?], track: [Fix], spells: [Spell], limits: StillLimits) -> Bool {
  found.size == track.size and every at, it in found {
    (if it is some(spell) { spells.has(spell) and is_member(track, at, spell, limits) })
      and every spell in spells { it == spell or not is_member(track, at, spell, limits) }
  }
}

fn is_stray(start: Fix, fix: Fix, limits: StillLimits) -> Bool {
  meters_between(start, fix) > limits.meters
}

// Gives each fix's spell, or none if it's a stray or is outside them all.
pub fn spell_of_each(track: [Fix], limits: StillLimits) -> List<Spell?> {
  claim has_members(result, track, find_spells(track, limits), limits)

  // Any fix from which a spell would count falls within one, which its last fix is given.
  claim every start in 0..track.size {
    every end in 0..track.size {
      if is_in_order(track) and is_spell(track, start, end, limits) {
        any last, it in result {
          it is some(spell) and 0 <= spell.first <= start <= last and spell.last == last
        }
      }
    }
  }

  spells = find_spells(track, limits)
  var found: List<Spell?> = List.filled(track.size, none)
  for n, spell in spells {
    invariant has_members(found, track, spells[..n], limits)

    for i in spell.first..=spell.last {
      if not is_stray(track[spell.first], track[i], limits) { found[i] = spell }
    }
  }

  found
}

// A collar on the ground scatters its fixes, so it takes two strays in a row to end a spell.
fn find_spells(track: [Fix], limits: StillLimits) -> List<Spell> {
  claim every spell in result { 0 <= spell.first < spell.last < track.size }
  claim if is_in_order(track) {
    every spell in result { is_whole_spell(track, spell, limits) }
  }

  // No two overlap, and any fix from which a spell would count falls within one.
  claim every later in 0..result.size {
    every earlier in 0..later { result[earlier].last < result[later].first }
  }

  claim every start in 0..track.size {
    every end in 0..track.size {
      if is_in_order(track) and is_spell(track, start, end, limits) {
        any spell in result { spell.first <= start <= spell.last }
      }
    }
  }

  var spells = List<Spell>(), first = 0
  while first < track.size {
    invariant every start in 0..first {
      every end in 0..track.size {
        if is_in_order(track) and is_spell(track, start, end, limits) {
          any spell in spells { spell.first <= start <= spell.last }
        }
      }
    }

    if spell_from(track, first, limits) is some(spell) {
      spells.push(spell)
      first = spell.last
    }

    first += 1
  }

  spells
}

// Whether this fix and the next two make a spell by themselves.
pub fn is_spell_of_three(track: [Fix], first: Int, limits: StillLimits) -> Bool {
  claim if is_in_order(track) { result == is_spell(track, first, first + 2, limits) }

  spell_from(track[first..first + 3], 0, limits) is not none
}

fn spell_from(track: [Fix], first: Int, limits: StillLimits) -> Spell? {
  claim if result is some(spell) {
    spell.first == first and 0 <= first < spell.last < track.size
  }

  claim if is_in_order(track) {
    match result {
      some(spell) => is_whole_spell(track, spell, limits)
      none => every end in 0..track.size { not is_spell(track, first, end, limits) }
    }
  }

  start = track[first]
  soonest_end = track.partition_point(fix => fix.time - start.time < limits.span)

  // Looking at the far end first saves walking through every nap in a dense track.
  far_end = track[soonest_end..min(soonest_end + 2, track.size)]
  if far_end.all(fix => is_stray(start, fix, limits)) { return none }

  var last = first, count = 1
  for at in first + 1..track.size {
    invariant first <= last < at <= last + 2 and (count > 1) == (last > first) and count >= 1
    invariant last == first or is_near(start, track[last], limits)
    invariant (count > 2) == any i in first + 1..last { is_near(start, track[i], limits) }
    invariant every i in last + 1..at { not is_near(start, track[i], limits) }
    invariant every i in first + 1..last {
      is_near(start, track[i], limits) or is_near(start, track[i + 1], limits)
    }

    if not is_stray(start, track[at], limits) {
      last = at
      count += 1
    } else if last < at - 1 {
      break
    }
  }

  if count >= fewest_fixes and last >= soonest_end { Spell { first, last } } else { none }
}
