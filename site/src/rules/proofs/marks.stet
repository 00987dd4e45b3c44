// Carries what's proved of the leap finder, which sees no repeats, over to the whole track.
part of marks

// `fixes` and `leaps` are the track and its doubts, with the repeats left out.
spec fn is_route(
  track: [Fix],
  doubts: [Doubt?],
  route: [Int],
  fixes: [Fix],
  leaps: [Bool],
) -> Bool {
  doubts.size == track.size
    and fixes.size == route.size
    and leaps.size == route.size
    and (every i, at in route {
      0 <= at < track.size
        and identical(fixes[i], track[at])
        and leaps[i] == (doubts[at] is not none)
    })
    and (every later in 0..route.size {
      every earlier in 0..later { route[earlier] < route[later] }
    })
    and (every at, doubt in doubts { doubt is not none or route.has(at) })
}

proof fn no_fast_step(
  track: [Fix],
  doubts: [Doubt?],
  route: [Int],
  fixes: [Fix],
  leaps: [Bool],
  i: Int,
  top_speed: Speed,
) {
  require is_route(track, doubts, route, fixes, leaps), 0 <= i < route.size
  require every before in 0..i {
    if not leaps[before] and every skipped in before + 1..i { leaps[skipped] } {
      not is_too_fast(fixes[before], fixes[i], top_speed)
    }
  }

  claim not ends_fast_step(track, doubts, route[i], top_speed)

  prove every before in 0..i {
    if every skipped in route[before] + 1..route[i] { doubts[skipped] is not none } {
      every skipped in before + 1..i { leaps[skipped] }
    }
  }
}
