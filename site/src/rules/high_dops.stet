// Doubts the fixes whose DOP is over her limit, once the leaps and repeats have been found.
part of marks

pub type Dop = F64 where it > 0.0

spec fn is_over(fix: Fix, limit: Dop?) -> Bool {
  fix.dop is some(dop) and limit is some(highest) and dop > highest
}

// The fix is a neighbor of a lone wild fix on the route.
spec fn is_neighbor(track: [Fix], at: Int, top_speed: Speed) -> Bool {
  opaque

  route = route_of(track, top_speed)
  any i, position in route.positions {
    position == at
      and (is_wild_alone(route.fixes, i - 1, top_speed)
        or is_wild_alone(route.fixes, i + 1, top_speed))
  }
}

// It's one of three in a row on the route that make a spell by themselves.
spec fn is_among_three(track: [Fix], at: Int, limits: DoubtLimits) -> Bool {
  opaque

  route = route_of(track, limits.top_speed)
  any i, position in route.positions {
    position == at and is_one_of_three(route.fixes, i, limits.still)
  }
}

spec fn is_one_of_three(fixes: [Fix], i: Int, still: StillLimits) -> Bool {
  opaque

  any first in max(0, i - 2)..=i { is_spell(fixes, first, first + 2, still) }
}

// Of the fixes before `next` that aren't doubted, this is the last.
spec fn is_sound_before(doubts: [Doubt?], at: Int, next: Int) -> Bool {
  0 <= at < next < doubts.size
    and doubts[at] is none
    and every skipped in at + 1..next { doubts[skipped] is not none }
}

// The only causes for which a fix that's over the limit can go undoubted.
spec fn may_be_spared(track: [Fix], doubts: [Doubt?], at: Int, limits: DoubtLimits) -> Bool {
  opaque

  find_stillness(track, doubts, limits.still).has(at)
    or is_among_three(track, at, limits)
    or is_neighbor(track, at, limits.top_speed)
    or any next in at + 1..track.size {
      is_neighbor(track, next, limits.top_speed) and is_sound_before(doubts, at, next)
    }
}

// Gives the fix's DOP, if it's over the limit.
pub fn excess_dop(fix: Fix, limit: Dop?) -> F64? {
  claim (result is not none) == is_over(fix, limit)

  (some(dop), some(highest)) = (fix.dop, limit) else return none
  if dop > highest { dop } else { none }
}

// A DOP isn't held against a still fix, or against a lone wild fix's neighbors.
fn with_high_dops(
  track: [Fix],
  route: Route,
  doubts: [Doubt?],
  limits: DoubtLimits,
) -> List<Doubt?> {
  proved require identical(route, route_of(track, limits.top_speed))
  proved require doubts.size == track.size
  proved require every at, doubt in doubts {
    doubt is none or not is_neighbor(track, at, limits.top_speed)
  }

  claim result.size == track.size

  // All that changes is that some undoubted fixes that are over the limit get their own DOP.
  claim every at, doubt in result {
    identical(doubt, doubts[at])
      or (doubts[at] is none
        and is_over(track[at], limits.highest_dop)
        and doubt is some(:high_dop(dop))
        and identical(some(dop), track[at].dop))
  }

  claim every at, doubt in result {
    if is_in_order(track) and doubt is none and is_over(track[at], limits.highest_dop) {
      may_be_spared(track, doubts, at, limits)
    }
  }

  claim every at, doubt in result {
    if find_stillness(track, doubts, limits.still).has(at)
        or is_neighbor(track, at, limits.top_speed)
        or (is_in_order(track) and is_among_three(track, at, limits)) {
      identical(doubt, doubts[at])
    }
  }

  claim every at in 0..track.size {
    if is_neighbor(track, at, limits.top_speed)
        and ends_fast_step(track, result, at, limits.top_speed) {
      ends_fast_step(track, doubts, at, limits.top_speed)
    }
  }

  if track.all(fix => excess_dop(fix, limits.highest_dop) is none) { return doubts }

  neighbors = find_neighbors(track, route, limits.top_speed)
  threes = find_threes(track, route, limits)
  still = find_stillness(track, doubts, limits.still)
  blamed = List.filled_by(track.size, at => {
    if doubts[at] is not none or neighbors.has(at) or threes.has(at) or still.has(at) {
      return doubts[at]
    }

    excess_dop(track[at], limits.highest_dop).map(dop => Doubt.high_dop(dop))
  })

  without_stranding(track, doubts, blamed, neighbors, limits.top_speed)
}

// The positions of the lone wild fixes' neighbors.
fn find_neighbors(track: [Fix], route: Route, top_speed: Speed) -> Set<Int> {
  proved require identical(route, route_of(track, top_speed))
  claim every at: Int { result.has(at) == is_neighbor(track, at, top_speed) }

  var found = Set<Int>()
  for i, at in route.positions {
    invariant every position: Int {
      found.has(position) == any k in 0..i {
        route.positions[k] == position
          and (is_wild_alone(route.fixes, k - 1, top_speed)
            or is_wild_alone(route.fixes, k + 1, top_speed))
      }
    }

    if is_lone_wild(route.fixes, i - 1, top_speed) or is_lone_wild(route.fixes, i + 1, top_speed) {
      found.add(at)
    }
  }

  found
}

// The positions of any three fixes in a row that make a spell by themselves.
fn find_threes(track: [Fix], route: Route, limits: DoubtLimits) -> Set<Int> {
  proved require identical(route, route_of(track, limits.top_speed))
  claim if is_in_order(track) {
    every at: Int { result.has(at) == is_among_three(track, at, limits) }
  }

  prove if is_in_order(track) { is_in_order(route.fixes) }
  var found = Set<Int>()
  for i, at in route.positions {
    invariant if is_in_order(track) {
      every position: Int {
        found.has(position) == any k in 0..i {
          route.positions[k] == position and is_one_of_three(route.fixes, k, limits.still)
        }
      }
    }

    if is_in_spell_of_three(route.fixes, i, limits.still) { found.add(at) }
  }

  found
}

fn is_in_spell_of_three(fixes: [Fix], i: Int, still: StillLimits) -> Bool {
  claim if is_in_order(fixes) { result == is_one_of_three(fixes, i, still) }

  for first in max(0, i - 2)..=min(i, fixes.size - 3) {
    if is_spell_of_three(fixes, first, still) { return true }
  }

  false
}

// `blamed` is `doubts` with the high DOPs added. One is taken back if skipping that fix would only
// pass a fast step on to a neighbor.
fn without_stranding(
  track: [Fix],
  doubts: [Doubt?],
  blamed: [Doubt?],
  neighbors: Set<Int>,
  top_speed: Speed,
) -> List<Doubt?> {
  proved require doubts.size == track.size and blamed.size == track.size
  proved require every at, doubt in doubts { doubt is none or not neighbors.has(at) }
  proved require every at, doubt in doubts {
    if doubt is not none or neighbors.has(at) { identical(blamed[at], doubt) }
  }

  claim result.size == track.size
  claim every at, doubt in result {
    identical(doubt, blamed[at])
      or (doubt is none and any next in at + 1..track.size {
        neighbors.has(next) and is_sound_before(doubts, at, next)
      })
  }

  claim every at in 0..track.size {
    if neighbors.has(at) and ends_fast_step(track, result, at, top_speed) {
      ends_fast_step(track, doubts, at, top_speed)
    }
  }

  var mended = blamed.list()
  for at in 0..track.size {
    if neighbors.has(at)
        and fast_step_to(track, blamed, at, top_speed) is not none
        and doubts[..at].find_last_where(doubt => doubt is none) is some(before) {
      mended[before] = none
    }
  }

  prove every at in 0..track.size {
    if neighbors.has(at) and ends_fast_step(track, mended, at, top_speed) {
      ends_fast_step(track, doubts, at, top_speed)
    }
  } by {
    no_new_fast_step(track, doubts, blamed, mended, neighbors, at, top_speed)
  }

  mended
}
