// Why a lone wild fix's neighbors get no Fast step, once the repeats and the high DOPs are counted.
part of marks

// The route and its leaps are the track and its doubts, with the repeats left out.
spec fn agrees_with_track(route: Route, leaps: [Bool], track: [Fix], doubts: [Doubt?]) -> Bool {
  doubts.size == track.size
    and route.fixes.size == route.positions.size
    and leaps.size == route.positions.size
    and (every i, at in route.positions {
      0 <= at < track.size
        and identical(route.fixes[i], track[at])
        and leaps[i] == (doubts[at] is not none)
    })
    and (every later in 0..route.positions.size {
      every earlier in 0..later { route.positions[earlier] < route.positions[later] }
    })
    and (every at, doubt in doubts { doubt is not none or route.positions.has(at) })
}

// Carries what's proved of the leap finder, which sees no repeats, over to the whole track.
proof fn no_fast_step(
  track: [Fix],
  doubts: [Doubt?],
  route: Route,
  leaps: [Bool],
  i: Int,
  top_speed: Speed,
) {
  require agrees_with_track(route, leaps, track, doubts), 0 <= i < route.positions.size
  require every before in 0..i {
    if not leaps[before] and every skipped in before + 1..i { leaps[skipped] } {
      not is_too_fast(route.fixes[before], route.fixes[i], top_speed)
    }
  }

  claim not ends_fast_step(track, doubts, route.positions[i], top_speed)

  prove every before in 0..i {
    if every skipped in route.positions[before] + 1..route.positions[i] {
      doubts[skipped] is not none
    } {
      every skipped in before + 1..i { leaps[skipped] }
    }
  }
}

// Once the fix before a stranded neighbor is taken back, that neighbor has the step that it had.
proof fn no_new_fast_step(
  track: [Fix],
  doubts: [Doubt?],
  blamed: [Doubt?],
  mended: [Doubt?],
  neighbors: Set<Int>,
  at: Int,
  top_speed: Speed,
) {
  require doubts.size == track.size, blamed.size == track.size, mended.size == track.size
  require 0 <= at < track.size
  require every k, doubt in doubts { doubt is none or not neighbors.has(k) }
  require every k, doubt in doubts {
    if doubt is not none or neighbors.has(k) { identical(blamed[k], doubt) }
  }

  require every k, doubt in mended {
    identical(doubt, blamed[k])
      or (doubt is none and any next in k + 1..track.size {
        neighbors.has(next) and is_sound_before(doubts, k, next)
      })
  }

  require every k in 0..at {
    if neighbors.has(at)
        and is_sound_before(doubts, k, at)
        and ends_fast_step(track, blamed, at, top_speed) {
      mended[k] is none
    }
  }

  claim if neighbors.has(at) and ends_fast_step(track, mended, at, top_speed) {
    ends_fast_step(track, doubts, at, top_speed)
  }

  if not (neighbors.has(at) and ends_fast_step(track, mended, at, top_speed)) { return }
  before = mended[..at].find_last_where(doubt => doubt is none) else return
  last = doubts[..at].find_last_where(doubt => doubt is none) else return

  // If the step skipped `last`, it was just as fast before the mending, which took `last` back.
  if before < last {
    prove every k in before + 1..at {
      blamed[k] is not none and not (neighbors.has(k) and doubts[k] is none)
    }

    prove ends_fast_step(track, blamed, at, top_speed)
  }
}
