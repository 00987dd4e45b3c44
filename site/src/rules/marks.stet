// Marks each fix of a track. A doubt says that the position may be wrong. A notice only asks for
// attention, and is a separate type so that nothing which ranks or excludes can be given one.
import json { Json }
import ./fixes {
  Fix, Speed, hours_between, is_in_order, is_too_fast, meters_between, speed_between,
}
import ./leaps {
  find_leaps, is_lone_wild, is_resting, is_wild_alone, sound_neighbors, without_spells,
}
import ./repeats { Route, route_of }
import ./stillness { Spell, StillLimits, is_spell, is_spell_of_three, spell_of_each }

part doubts, high_dops, notices
part proofs/fast_steps, proofs/marks

pub type Hours = Int where 1 <= it <= 9999, "Enter whole hours, from 1 to 9999."
pub type Meters = Int where 1 <= it <= 9999, "Enter whole meters, from 1 to 9999."

pub data Limits {
  top_speed: Speed = 4.0,
  silence_hours: Hours = 36,  // A collar that reports once a day stays under this.
  still_meters: Meters = 100,
  still_hours: Hours = 24,
  highest_dop: Dop? = none,
}

pub Limits is Json

fn Limits.still(self) -> StillLimits {
  StillLimits { meters: F64(@still_meters), span: 1h * @still_hours }
}

// The speed is in kilometers an hour.
pub data Step { meters: F64, speed: F64 }

pub type Doubt = leap(Step) | repeat(of_line: Int, meters: F64) | high_dop(F64)

pub type Notice =
  | silence(hours: F64)  // This is on the fix that ends it.
  | stillness(first_line: Int, hours: F64)  // This is on every fix of the spell.
  | fast_step(Step)  // The step to this fix is too fast, and nothing says which end is wrong.

pub data Marked { fix: Fix, doubt: Doubt?, notices: List<Notice> }

spec fn is_leap(marked: Marked) -> Bool { marked.doubt is some(:leap(_)) }

spec fn is_repeat(marked: Marked) -> Bool { marked.doubt is some(:repeat(_, _)) }

spec fn has_high_dop(marked: Marked) -> Bool { marked.doubt is some(:high_dop(_)) }

spec fn has_fast_step(marked: Marked) -> Bool {
  any notice in marked.notices { notice is :fast_step(_) }
}

spec fn is_still(marked: Marked) -> Bool {
  any notice in marked.notices { notice is :stillness(_, _) }
}

spec fn has_spell(notices: [Notice], first: Fix, last: Fix) -> Bool {
  any notice in notices {
    identical(notice, Notice.stillness(first.line, hours_between(first, last)))
  }
}

// A silence or a spell of stillness says nothing against a fix.
spec fn is_blameless(marked: Marked) -> Bool { marked.doubt is none and not has_fast_step(marked) }

// This fix isn't doubted, and the step to it from the last such fix is too fast.
spec fn ends_fast_step(track: [Fix], doubts: [Doubt?], i: Int, top_speed: Speed) -> Bool {
  opaque

  0 <= i < min(track.size, doubts.size) and doubts[i] is none and any before in 0..i {
    doubts[before] is none
      and (every skipped in before + 1..i { doubts[skipped] is not none })
      and is_too_fast(track[before], track[i], top_speed)
  }
}

// The track is in order of time.
pub fn mark(track: [Fix], limits: Limits) -> List<Marked> {
  claim result.size == track.size
  claim every i in 0..track.size { identical(result[i].fix, track[i]) }

  // A lone wild fix takes the blame by itself. Its neighbors are the nearest that aren't repeats.
  spec route = route_of(track, limits.top_speed)
  claim every i, marked in result { is_repeat(marked) == not route.positions.has(i) }
  claim every i in 1..route.positions.size - 1 {
    if is_wild_alone(route.fixes, i, limits.top_speed) {
      is_leap(result[route.positions[i]])
        and is_blameless(result[route.positions[i - 1]])
        and is_blameless(result[route.positions[i + 1]])
    }
  }

  // A leap is out of reach of a fix that's neither a leap nor a repeat.
  claim every marked in result {
    if is_leap(marked) {
      any sound in result {
        (sound.doubt is none or has_high_dop(sound))
          and is_too_fast(sound.fix, marked.fix, limits.top_speed)
      }
    }
  }

  // Of the fixes at any one time, all but one are repeats.
  claim if is_in_order(track) {
    every i, marked in result {
      is_repeat(marked) == any j, other in result {
        j != i and other.fix.time == marked.fix.time and not is_repeat(other)
      }
    }
  }

  // Once the doubtful fixes are skipped, a step is flagged just if it's too fast.
  claim every i, marked in result {
    has_fast_step(marked)
      == ends_fast_step(track, all_doubts(track, limits.for_doubts()), i, limits.top_speed)
  }

  claim every i, marked in result {
    (any notice in marked.notices { notice is :silence(_) })
      == (i > 0 and hours_between(track[i - 1], track[i]) > F64(limits.silence_hours))
  }

  // Spells are sought among all the undoubted fixes, and just the fixes in one are flagged with it.
  spec undoubted = sound_positions(all_doubts(track, limits.for_doubts()))
  spec fixes = undoubted.map(at => track[at])
  claim every i, spell in spell_of_each(fixes, limits.still()) {
    match spell {
      some(it) => has_spell(result[undoubted[i]].notices, fixes[it.first], fixes[it.last])
      none => not is_still(result[undoubted[i]])
    }
  }

  // A fix that's flagged as still is never doubted, for any cause.
  claim every marked in result {
    every notice in marked.notices {
      if notice is :stillness(_, _) { marked.doubt is none }
    }
  }

  // Stillness never causes a doubt, since a leap has to be one by the top speed alone.
  spec astray = find_leaps(route.fixes, limits.top_speed)
  claim every i, at in route.positions { astray[i] or not is_leap(result[at]) }

  // Three such leaps in a row aren't doubted if they make a spell. No other is cleared, unless it's
  // just before a lone wild fix's neighbor.
  claim if is_in_order(track) {
    every i, at in route.positions {
      if is_resting(route.fixes, astray, i, limits.still()) {
        result[at].doubt is none
      } else if astray[i] {
        is_leap(result[at]) or is_wild_alone(route.fixes, i + 2, limits.top_speed)
      }
    }
  }

  // A high DOP is the fix's own, and is over the limit.
  claim every i, marked in result {
    if marked.doubt is some(:high_dop(dop)) {
      identical(some(dop), track[i].dop) and is_over(track[i], limits.highest_dop)
    }
  }

  // The leaps and repeats are those that are found with no thought of DOP.
  spec by_motion = find_doubts(track, route, limits.top_speed, limits.still())
  claim every i, marked in result {
    if has_high_dop(marked) { by_motion[i] is none } else { identical(marked.doubt, by_motion[i]) }
  }

  // A fix that's over the limit is doubted, unless a rule for stillness or neighbors spares it.
  claim every i, marked in result {
    if is_in_order(track) and is_over(track[i], limits.highest_dop) and marked.doubt is none {
      may_be_spared(track, by_motion, i, limits.for_doubts())
    }
  }

  // What counts as silent has no say in which fixes are doubted.
  claim every i in 0..track.size {
    identical(result[i].doubt, all_doubts(track, limits.for_doubts())[i])
  }

  prove every i, at in route.positions {
    if is_resting(route.fixes, astray, i, limits.still()) {
      is_one_of_three(route.fixes, i, limits.still())
        and is_among_three(track, at, limits.for_doubts())
    }
  }

  doubts = all_doubts(track, limits.for_doubts())
  still = find_stillness(track, doubts, limits.still())
  List.filled_by(track.size, i => Marked {
    fix: track[i],
    doubt: doubts[i],
    notices: notices_at(track, doubts, still, i, limits),
  })
}
