import random
import ./events { events_of }
import ./marks { Limits, Notice, mark }
import ./walks { timed }

// Spots are 40 m apart, so a fix is within 100 m of those that are up to two spots away.
data Stop { line: Int, hour: Int, spot: Int }

// Walks out from every fix, and takes none of the real search's shortcuts.
fn plain_spells(stops: [Stop], hours: Int) -> List<List<Stop>> {
  var spells = List<List<Stop>>(), taken_until = 0
  for at, first in stops {
    if first.line <= taken_until { continue }
    var spell = List<Stop>(), strays = 0
    for stop in stops[at..] {
      strays = if (stop.spot - first.spot).abs() > 2 { strays + 1 } else { 0 }
      if strays == 2 { break }
      if strays == 0 { spell.push(stop) }
    }

    last = spell[spell.size - 1]
    if spell.size < 3 or last.hour - first.hour < hours { continue }
    taken_until = last.line
    spells.push(spell)
  }

  spells
}

fn notice_of(spell: [Stop]) -> Notice {
  :stillness(spell[0].line, F64(spell[spell.size - 1].hour - spell[0].hour))
}

// These give repeated times, silences and wild fixes too.
const gaps: List<Int> = [0, 1, 2, 3, 4, 6, 8, 12, 16, 48]
const spots: List<Int> = [0, 0, 1, 1, 2, 3, 3, 4, 4, 6, 9000]

type StillHours = Int where 1 <= it <= 60

test "the spells of any walk are those that a plain search finds, and each is listed once" (
  seed: u32,
  still_hours: StillHours,
) {
  var rng = random.new(seed), hour = 0, stops = List<Stop>()
  for line in 1..=rng.below(60) {
    hour += gaps[rng.below(gaps.size)]
    stops.push(Stop { line, hour, spot: spots[rng.below(spots.size)] })
  }

  track = mark(timed(stops.map(it => (it.hour, F64(it.spot) * 0.04))), Limits { still_hours })
  spells = plain_spells(stops.filter(it => track[it.line - 1].doubt is none), still_hours)
  for i, marked in track {
    its_spells = spells.filter(it => it.has(stops[i]))
    expect marked.notices.filter(it => it is :stillness(_, _))
      == its_spells.map(it => notice_of(it))
  }

  listed = events_of(track).filter(it => it.notice is :stillness(_, _))
  expect listed.map(it => (it.first_line, it.last_line))
    == spells.map(it => (it[0].line, it[it.size - 1].line))
}
