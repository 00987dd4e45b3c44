// Finds spells in which the collar hardly moved.
import ./fixes { Fix, hours_between, meters_between }

// Two fixes in one place may only be two visits.
const fewest_fixes = 3

// The positions in the track of a spell's first and last fixes.
pub data Spell { first: Int, last: Int }

// A spell stays within `meters` of its first fix for at least `hours`.
pub fn find_spells(track: [Fix], meters: F64, hours: F64) -> List<Spell> {
  var spells = List<Spell>(), first = 0
  while first < track.size {
    if spell_from(track, first, meters, hours) is some(spell) {
      spells.push(spell)
      first = spell.last
    }

    first += 1
  }

  spells
}

fn spell_from(track: [Fix], first: Int, meters: F64, hours: F64) -> Spell? {
  rest = track[first..]
  soonest_end =
    max(fewest_fixes - 1, rest.partition_point(fix => hours_between(rest[0], fix) < hours))

  // Looking at the far end first saves walking through every nap in a dense track.
  if meters_between(rest[0], try rest.get(soonest_end)) > meters { return none }
  count = rest.find_where(fix => meters_between(rest[0], fix) > meters) else rest.size
  if count > soonest_end { Spell { first, last: first + count - 1 } } else { none }
}
