// Finds spells in which the collar hardly moved.
import ./fixes { Fix, meters_between }

// Two fixes in one place may only be two visits.
const fewest_fixes = 3

pub data StillLimits { meters: F64, span: Duration }

// The positions in the track of a spell's first and last fixes. Strays between them aren't in it.
pub data Spell { first: Int, last: Int }

pub fn is_stray(start: Fix, fix: Fix, limits: StillLimits) -> Bool {
  meters_between(start, fix) > limits.meters
}

// A spell stays within `meters` of its first fix for at least `span`. A collar on the ground
// scatters its fixes, so it takes two strays in a row to end one.
pub fn find_spells(track: [Fix], limits: StillLimits) -> List<Spell> {
  var spells = List<Spell>(), first = 0
  while first < track.size {
    if spell_from(track, first, limits) is some(spell) {
      spells.push(spell)
      first = spell.last
    }

    first += 1
  }

  spells
}

fn spell_from(track: [Fix], first: Int, limits: StillLimits) -> Spell? {
  start = track[first]
  soonest_end = track.partition_point(fix => fix.time - start.time < limits.span)

  // Looking at the far end first saves walking through every nap in a dense track.
  far_end = track[soonest_end..min(soonest_end + 2, track.size)]
  if far_end.all(fix => is_stray(start, fix, limits)) { return none }

  var last = first, count = 1
  for at in first + 1..track.size {
    if not is_stray(start, track[at], limits) {
      last = at
      count += 1
    } else if last < at - 1 {
      break
    }
  }

  if count >= fewest_fixes and last >= soonest_end { Spell { first, last } } else { none }
}
