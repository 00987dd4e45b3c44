// Finds the doubts: first the leaps and the repeats, and then, in high_dops.stet, the high DOPs.
part of marks

// The limits that have a say in which fixes are doubted.
data DoubtLimits { top_speed: Speed, still: StillLimits, highest_dop: Dop? }

fn Limits.for_doubts(self) -> DoubtLimits {
  DoubtLimits { top_speed: @top_speed, still: @still(), highest_dop: @highest_dop }
}

fn all_doubts(track: [Fix], limits: DoubtLimits) -> List<Doubt?> {
  route = route_of(track, limits.top_speed)
  with_high_dops(track, route, find_doubts(track, route, limits.top_speed, limits.still), limits)
}

// Finds the leaps and the repeats.
fn find_doubts(track: [Fix], route: Route, top_speed: Speed, still: StillLimits) -> List<Doubt?> {
  proved require identical(route, route_of(track, top_speed))
  claim result.size == track.size
  claim every i in 1..route.positions.size - 1 {
    if is_wild_alone(route.fixes, i, top_speed) {
      result[route.positions[i]] is some(:leap(_))
        and result[route.positions[i - 1]] is none
        and result[route.positions[i + 1]] is none
        and not ends_fast_step(track, result, route.positions[i - 1], top_speed)
        and not ends_fast_step(track, result, route.positions[i + 1], top_speed)
    }
  }

  claim every at, original in route.originals {
    (result[at] is some(:repeat(_, _))) == (original != at)
  }

  claim every doubt in result { doubt is not some(:high_dop(_)) }
  claim every at, doubt in result {
    if doubt is some(:leap(_)) {
      any sound in 0..track.size {
        result[sound] is none and is_too_fast(track[sound], track[at], top_speed)
      }
    }
  }

  spec by_speed = find_leaps(route.fixes, top_speed)
  claim every i, at in route.positions { by_speed[i] or result[at] is none }
  claim if is_in_order(track) {
    every i, at in route.positions {
      if is_resting(route.fixes, by_speed, i, still) {
        result[at] is none
      } else if by_speed[i] {
        result[at] is some(:leap(_)) or is_wild_alone(route.fixes, i + 2, top_speed)
      }
    }
  }

  var doubts = List.filled_by(track.size, at => repeat_doubt(track, at, route.originals[at]))
  astray = find_leaps(route.fixes, top_speed)
  leaps = without_spells(route.fixes, astray, top_speed, still)
  for i, at in route.positions {
    invariant every k, position in route.positions {
      if k < i and leaps[k] { doubts[position] is some(:leap(_)) } else { doubts[position] is none }
    }

    invariant every k, original in route.originals {
      original == k or doubts[k] is some(:repeat(_, _))
    }

    // A leap may be close to a spell that was cleared, so its step isn't measured from there.
    if leaps[i] { doubts[at] = Doubt.leap(leap_step(route.fixes, astray, i)) }
  }

  prove agrees_with_track(route, leaps, track, doubts)
  prove every i in 1..route.positions.size - 1 {
    if is_wild_alone(route.fixes, i, top_speed) {
      not ends_fast_step(track, doubts, route.positions[i - 1], top_speed)
        and not ends_fast_step(track, doubts, route.positions[i + 1], top_speed)
    }
  } by {
    no_fast_step(track, doubts, route, leaps, i - 1, top_speed)
    no_fast_step(track, doubts, route, leaps, i + 1, top_speed)
  }

  doubts
}

fn repeat_doubt(track: [Fix], at: Int, original: Int) -> Doubt? {
  if original == at { return none }
  Doubt.repeat(track[original].line, meters_between(track[original], track[at]))
}

// The faster of a leap's steps to the sound fixes on either side.
fn leap_step(track: [Fix], leaps: [Bool], i: Int) -> Step {
  sides = sound_neighbors(leaps, i).map(at => step_between(track[at], track[i]))
  sides.max_by(step => step.speed) else panic("a leap is from a sound fix")
}

fn step_between(a: Fix, b: Fix) -> Step {
  Step { meters: meters_between(a, b), speed: speed_between(a, b) }
}
