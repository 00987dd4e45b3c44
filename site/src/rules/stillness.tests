import ./walks { timed }

type Gap = Int where 1 <= it <= 16

// Spots are 40 m apart, so a fix is within 100 m of those that are up to two spots away.
type Spot = Int where 0 <= it <= 4

// Walks out from every fix, and takes none of the real search's shortcuts.
fn plain_spells(stops: [(Int, Int)]) -> List<Spell> {
  var spells = List<Spell>()
  for first, (hour, spot) in stops {
    if spells.any(spell => spell.last >= first) { continue }
    var last = first
    while last + 1 < stops.size and (stops[last + 1].1 - spot).abs() <= 2 { last += 1 }
    if last - first >= 2 and stops[last].0 - hour >= 12 { spells.push(Spell { first, last }) }
  }

  spells
}

test "the spells of any walk are those that a plain search finds" (steps: List<(Gap, Spot)>) {
  var hour = 0, stops = List<(Int, Int)>()
  for (gap, spot) in steps {
    hour += gap
    stops.push((hour, spot))
  }

  track = timed(stops.map(stop => (stop.0, F64(stop.1) * 0.04)))
  expect find_spells(track, 100.0, 12.0) == plain_spells(stops)
}
