// Doubts the fixes whose DOP is over her limit, once the leaps and repeats have been found.
part of marks

pub type Dop = F64 where it > 0.0

// Gives the fix's DOP, if it's over the limit.
pub fn excess_dop(fix: Fix, limit: Dop?) -> F64? {
  (some(dop), some(highest)) = (fix.dop, limit) else return none
  if dop > highest { dop } else { none }
}

// A DOP isn't held against a still fix, or against a lone wild fix's neighbors.
fn with_high_dops(track: [Fix], doubts: [Doubt?], limits: DoubtLimits) -> List<Doubt?> {
  if track.all(fix => excess_dop(fix, limits.highest_dop) is none) { return doubts }

  route = route_of(find_originals(track, limits.top_speed))
  stops = route.map(at => track[at])
  neighbors = flagged(route, i => is_beside_lone_wild(stops, i, limits.top_speed))
  resting = flagged(route, i => is_in_spell_of_three(stops, i, limits.still))
  still = find_stillness(track, doubts, limits.still)
  blamed = List.filled_by(track.size, at => {
    if doubts[at] is not none or neighbors.has(at) or resting.has(at) or still.has(at) {
      return doubts[at]
    }

    excess_dop(track[at], limits.highest_dop).map(dop => Doubt.high_dop(dop))
  })

  without_stranding(track, doubts, blamed, neighbors, limits.top_speed)
}

// The positions in the track of the route's stops that pass the test.
fn flagged(route: [Int], passes: fn(Int) -> Bool) -> Set<Int> {
  var positions = Set<Int>()
  for i, at in route {
    if passes(i) { positions.add(at) }
  }

  positions
}

fn is_beside_lone_wild(stops: [Fix], i: Int, top_speed: Speed) -> Bool {
  is_lone_wild(stops, i - 1, top_speed) or is_lone_wild(stops, i + 1, top_speed)
}

fn is_in_spell_of_three(stops: [Fix], i: Int, still: StillLimits) -> Bool {
  for first in max(0, i - 2)..=min(i, stops.size - 3) {
    if is_spell_of_three(stops, first, still) { return true }
  }

  false
}

// `blamed` is `doubts` with the high DOPs added. One is taken back if skipping that fix would only
// pass a fast step on to a neighbor.
fn without_stranding(
  track: [Fix],
  doubts: [Doubt?],
  blamed: [Doubt?],
  neighbors: Set<Int>,
  top_speed: Speed,
) -> List<Doubt?> {
  List.filled_by(track.size, at => {
    if doubts[at] is not none { return doubts[at] }
    ahead = doubts[at + 1..].find_where(doubt => doubt is none) else return blamed[at]
    next = at + 1 + ahead
    if neighbors.has(next) and fast_step_to(track, blamed, next, top_speed) is not none {
      none
    } else {
      blamed[at]
    }
  })
}
