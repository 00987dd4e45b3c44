// Finds the doubts: first the leaps and the repeats, and then, in high_dops.stet, the high DOPs.
part of marks

// The limits that have a say in which fixes are doubted.
data DoubtLimits { top_speed: Speed, still: StillLimits, highest_dop: Dop? }

fn Limits.for_doubts(self) -> DoubtLimits {
  DoubtLimits { top_speed: @top_speed, still: @still(), highest_dop: @highest_dop }
}

fn all_doubts(track: [Fix], limits: DoubtLimits) -> List<Doubt?> {
  with_high_dops(track, find_doubts(track, limits.top_speed, limits.still), limits)
}

// Finds the leaps and the repeats.
fn find_doubts(track: [Fix], top_speed: Speed, still: StillLimits) -> List<Doubt?> {
  spec stops = route_of(find_originals(track, top_speed))
  claim result.size == track.size
  claim every i in 1..stops.size - 1 {
    if is_wild_alone(stops.map(at => track[at]), i, top_speed) {
      result[stops[i]] is some(:leap(_))
        and result[stops[i - 1]] is none
        and result[stops[i + 1]] is none
        and not ends_fast_step(track, result, stops[i - 1], top_speed)
        and not ends_fast_step(track, result, stops[i + 1], top_speed)
    }
  }

  claim every at, original in find_originals(track, top_speed) {
    (result[at] is some(:repeat(_, _))) == (original != at)
  }

  claim every doubt in result { doubt is not some(:high_dop(_)) }
  claim every at, doubt in result {
    if doubt is some(:leap(_)) {
      any sound in 0..track.size {
        result[sound] is none and is_too_fast(track[sound], track[at], top_speed)
      }
    }
  }

  spec route_fixes = stops.map(at => track[at])
  spec by_speed = find_leaps(route_fixes, top_speed)
  claim every i, at in stops { by_speed[i] or result[at] is none }
  claim if is_in_order(track) {
    every i, at in stops {
      if is_resting(route_fixes, by_speed, i, still) {
        result[at] is none
      } else if by_speed[i] {
        result[at] is some(:leap(_)) or is_wild_alone(route_fixes, i + 2, top_speed)
      }
    }
  }

  originals = find_originals(track, top_speed)
  var doubts = List.filled_by(track.size, at => repeat_doubt(track, at, originals[at]))
  route = route_of(originals)
  fixes = route.map(at => track[at])
  astray = find_leaps(fixes, top_speed)
  leaps = without_spells(fixes, astray, top_speed, still)
  for i, at in route {
    invariant every k, stop in route {
      if k < i and leaps[k] { doubts[stop] is some(:leap(_)) } else { doubts[stop] is none }
    }

    invariant every k, original in originals { original == k or doubts[k] is some(:repeat(_, _)) }

    // A leap may be close to a spell that was cleared, so its step isn't measured from there.
    if leaps[i] { doubts[at] = Doubt.leap(leap_step(fixes, astray, i)) }
  }

  prove is_route(track, doubts, route, fixes, leaps)
  prove every i in 1..route.size - 1 {
    if is_wild_alone(fixes, i, top_speed) {
      not ends_fast_step(track, doubts, route[i - 1], top_speed)
        and not ends_fast_step(track, doubts, route[i + 1], top_speed)
    }
  } by {
    no_fast_step(track, doubts, route, fixes, leaps, i - 1, top_speed)
    no_fast_step(track, doubts, route, fixes, leaps, i + 1, top_speed)
  }

  doubts
}

fn repeat_doubt(track: [Fix], at: Int, original: Int) -> Doubt? {
  if original == at { return none }
  Doubt.repeat(track[original].line, meters_between(track[original], track[at]))
}

// The faster of a leap's steps to the sound fixes on either side.
fn leap_step(track: [Fix], leaps: [Bool], i: Int) -> Step {
  sides = sound_neighbors(leaps, i).map(at => step_between(track[at], track[i]))
  sides.max_by(step => step.speed) else panic("a leap is from a sound fix")
}

fn step_between(a: Fix, b: Fix) -> Step {
  Step { meters: meters_between(a, b), speed: speed_between(a, b) }
}
