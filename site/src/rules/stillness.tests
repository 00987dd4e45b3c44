import random
import ./events { events_of }
import ./fixes { is_too_fast }
import ./leaps { is_lone_wild }
import ./marks { Limits, Marked, Notice, mark }
import ./walks { timed }

// Spots are 40 m apart, so a fix is within 100 m of those that are up to two spots away.
data Stop { line: Int, hour: Int, spot: Int }

fn fixes_of(stops: [Stop]) -> List<Fix> { timed(stops.map(it => (it.hour, F64(it.spot) * 0.04))) }

// Walks out from every fix, and takes none of the real search's shortcuts.
fn plain_spells(stops: [Stop], hours: Int) -> List<List<Stop>> {
  var spells = List<List<Stop>>(), taken_until = 0
  for at, first in stops {
    if first.line <= taken_until { continue }
    var spell = List<Stop>(), strays = 0
    for stop in stops[at..] {
      strays = if (stop.spot - first.spot).abs() > 2 { strays + 1 } else { 0 }
      if strays == 2 { break }
      if strays == 0 { spell.push(stop) }
    }

    last = spell[spell.size - 1]
    if spell.size < 3 or last.hour - first.hour < hours { continue }
    taken_until = last.line
    spells.push(spell)
  }

  spells
}

fn notice_of(spell: [Stop]) -> Notice {
  :stillness(spell[0].line, F64(spell[spell.size - 1].hour - spell[0].hour))
}

fn expect_plain_spells(track: [Marked], stops: [Stop], still_hours: Int) {
  spells = plain_spells(stops.filter(it => track[it.line - 1].doubt is none), still_hours)
  for i, marked in track {
    its_spells = spells.filter(it => it.has(stops[i]))
    expect marked.notices.filter(it => it is :stillness(_, _))
      == its_spells.map(it => notice_of(it))
  }

  listed = events_of(track).filter(it => it.notice is :stillness(_, _))
  expect listed.map(it => (it.first_line, it.last_line))
    == spells.map(it => (it[0].line, it[it.size - 1].line))
}

// These give repeated times, silences and wild fixes too.
const gaps: List<Int> = [0, 1, 2, 3, 4, 6, 8, 12, 16, 48]
const spots: List<Int> = [0, 0, 1, 1, 2, 3, 3, 4, 4, 6, 9000]

type StillHours = Int where 1 <= it <= 60

test "the spells of any walk are those that a plain search finds, and each is listed once" (
  seed: u32,
  still_hours: StillHours,
) {
  var rng = random.new(seed), hour = 0, stops = List<Stop>()
  for line in 1..=rng.below(60) {
    hour += gaps[rng.below(gaps.size)]
    stops.push(Stop { line, hour, spot: spots[rng.below(spots.size)] })
  }

  track = mark(fixes_of(stops), Limits { still_hours })
  expect_plain_spells(track, stops, still_hours)
}

// The collar stays for a few fixes in one valley after another. They're 20 to 800 km apart.
fn valley_hops(edit rng: random.Rng) -> List<Stop> {
  var hour = 0, stops = List<Stop>()
  for _ in 0..2 + rng.below(8) {
    valley = [0, 0, 0, 500, 5000, 5500, 20_000][rng.below(7)]
    for _ in 0..[1, 1, 2, 3, 3, 3, 4, 5][rng.below(8)] {
      hour += gaps[rng.below(gaps.size)]
      stops.push(Stop { line: stops.size + 1, hour, spot: valley + rng.below(4) })
    }
  }

  stops
}

test "whatever the DOPs, the spells are those of a plain search, and no still fix is doubted" (
  seed: u32,
  still_hours: StillHours,
) {
  var rng = random.new(seed)
  stops = valley_hops(edit rng)
  var fixes = fixes_of(stops)
  for edit fix in fixes { fix.dop = F64(rng.below(10)) }
  track = mark(fixes, Limits { still_hours, highest_dop: 5.0 })
  expect_plain_spells(track, stops, still_hours)
  for i, before in mark(fixes, Limits { still_hours }) {
    is_still = before.notices.any(it => it is :stillness(_, _))
    if is_still or before.doubt is not none { expect track[i].doubt == before.doubt }
  }
}

test "three leaps in a row are cleared just if they make a spell, wherever they are" (seed: u32) {
  var rng = random.new(seed)
  for still_hours in [4, 12, 24, 48] {
    stops = valley_hops(edit rng)
    fixes = fixes_of(stops)
    never_still = mark(fixes, Limits { still_hours: 9999 })
    route = stops.filter(it => never_still[it.line - 1].doubt is not some(:repeat(_, _)))
    var resting = List<Stop>()
    for end in 3..=route.size {
      three = route[end - 3..end]
      are_leaps = three.all(it => never_still[it.line - 1].doubt is not none)
      if are_leaps and not plain_spells(three, still_hours).is_empty() { resting.extend(three) }
    }

    track = mark(fixes, Limits { still_hours })
    expect_plain_spells(track, stops, still_hours)
    var last_sound: Fix? = none
    for i, stop in route {
      // Blaming this fix would only pass a fast step on to a lone wild fix's neighbor.
      is_spared = is_lone_wild(fixes_of(route), i + 2, 4.0)
        and last_sound is some(sound)
        and is_too_fast(sound, fixes[route[i + 1].line - 1], 4.0)
      doubt = if resting.has(stop) or is_spared { none } else { never_still[stop.line - 1].doubt }
      expect track[stop.line - 1].doubt == doubt
      if doubt is none { last_sound = fixes[stop.line - 1] }
    }
  }
}
