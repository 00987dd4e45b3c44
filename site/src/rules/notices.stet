// Finds the silences, the fast steps and the stillness, once the doubts are known.
part of marks

// The spell of stillness that a fix is in.
data Still { first_line: Int, hours: F64 }

fn notices_at(
  track: [Fix],
  doubts: [Doubt?],
  still: Map<Int, Still>,
  i: Int,
  limits: Limits,
) -> List<Notice> {
  claim (any notice in result { notice is :fast_step(_) })
    == ends_fast_step(track, doubts, i, limits.top_speed)

  claim (any notice in result { notice is :silence(_) })
    == (silence_before(track, i, limits) is not none)
  claim doubts[i] is none or every notice in result { notice is :silence(_) }
  claim if doubts[i] is none and still.get(i) is some(it) {
    any notice in result { identical(notice, Notice.stillness(it.first_line, it.hours)) }
  } else {
    every notice in result { notice is not :stillness(_, _) }
  }

  var notices = List<Notice>()
  if silence_before(track, i, limits) is some(hours) { notices.push(:silence(hours)) }
  if doubts[i] is not none { return notices }

  if fast_step_to(track, doubts, i, limits.top_speed) is some(step) {
    notices.push(:fast_step(step))
  }

  if still.get(i) is some(spell) { notices.push(:stillness(spell.first_line, spell.hours)) }

  notices
}

// The step to this fix from the last one that isn't doubted, if it's too fast.
fn fast_step_to(track: [Fix], doubts: [Doubt?], i: Int, top_speed: Speed) -> Step? {
  claim if 0 <= i < min(track.size, doubts.size) and doubts[i] is none {
    (result is not none) == ends_fast_step(track, doubts, i, top_speed)
  }

  before = try doubts[..i].find_last_where(doubt => doubt is none)
  if is_too_fast(track[before], track[i], top_speed) {
    step_between(track[before], track[i])
  } else {
    none
  }
}

// Even a doubtful fix shows that the collar wasn't silent.
fn silence_before(track: [Fix], i: Int, limits: Limits) -> F64? {
  if i == 0 { return none }
  gap = hours_between(track[i - 1], track[i])
  if gap > F64(limits.silence_hours) { gap } else { none }
}

// The positions of the fixes that aren't doubted, in order.
fn sound_positions(doubts: [Doubt?]) -> List<Int> {
  claim every at in result { 0 <= at < doubts.size and doubts[at] is none }
  claim every at, doubt in doubts { doubt is not none or result.has(at) }
  claim every later in 0..result.size {
    every earlier in 0..later { result[earlier] < result[later] }
  }

  var positions = List<Int>()
  for at, doubt in doubts {
    if doubt is none { positions.push(at) }
  }

  positions
}

// Gives the spell of each position that's in one.
fn find_stillness(track: [Fix], doubts: [Doubt?], limits: StillLimits) -> Map<Int, Still> {
  spec positions = sound_positions(doubts)
  spec sound_fixes = positions.map(at => track[at])
  claim every i, spell in spell_of_each(sound_fixes, limits) {
    identical(result.get(positions[i]), spell.map(it => still_of(sound_fixes, it)))
  }

  sound = sound_positions(doubts)
  fixes = sound.map(at => track[at])
  spells = spell_of_each(fixes, limits)
  var still = Map<Int, Still>()
  for i, at in sound {
    invariant every k, position in sound {
      if k < i {
        identical(still.get(position), spells[k].map(it => still_of(fixes, it)))
      } else {
        not still.has(position)
      }
    }

    if spells[i] is some(spell) { still[at] = still_of(fixes, spell) }
  }

  still
}

fn still_of(fixes: [Fix], spell: Spell) -> Still {
  (first, last) = (fixes[spell.first], fixes[spell.last])
  Still { first_line: first.line, hours: hours_between(first, last) }
}
