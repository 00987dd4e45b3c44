// Why the monotone chain leaves no point outside. The southern half is walked eastward and the
// northern half westward, so each lemma takes the direction as `is_eastward`.
part of outline

spec fn precedes(a: Point, b: Point, is_eastward: Bool) -> Bool {
  if is_eastward {
    a.x < b.x or (a.x == b.x and a.y <= b.y)
  } else {
    a.x > b.x or (a.x == b.x and a.y >= b.y)
  }
}

spec fn is_sorted(points: [Point], is_eastward: Bool) -> Bool {
  every later in 0..points.size {
    every earlier in 0..later { precedes(points[earlier], points[later], is_eastward) }
  }
}

spec fn runs_along(a: Point, b: Point, is_eastward: Bool) -> Bool {
  if is_eastward { a.x <= b.x } else { a.x >= b.x }
}

// A line that runs this way can't cut off a point without cutting off a corner.
spec fn shields(corners: [Point], points: [Point], is_eastward: Bool) -> Bool {
  opaque

  every a: Point {
    every b: Point {
      if runs_along(a, b, is_eastward) and are_left_of(corners, a, b) { are_left_of(points, a, b) }
    }
  }
}

// If the way through `middle` doesn't turn left, a line that spares both ends spares `middle` too.
proof fn dent_is_shielded(
  first: Point,
  middle: Point,
  last: Point,
  a: Point,
  b: Point,
  is_eastward: Bool,
) {
  require precedes(first, middle, is_eastward), precedes(middle, last, is_eastward)
  require side(first, middle, last) <= 0, runs_along(a, b, is_eastward)
  require side(a, b, first) >= 0, side(a, b, last) >= 0
  claim side(a, b, middle) >= 0

  if first.x == last.x {
    prove side(a, b, middle) == side(a, b, first) + (b.x - a.x) * (middle.y - first.y)
  } else {
    prove side(a, b, middle) * (last.x - first.x)
      == side(a, b, first) * (last.x - middle.x)
        + side(a, b, last) * (middle.x - first.x)
        - side(first, middle, last) * (b.x - a.x)
  }
}

proof fn dropping_a_dent(corners: [Point], point: Point, done: [Point], is_eastward: Bool) {
  require corners.size >= 2, is_sorted(corners + [point], is_eastward)
  require side(corners[corners.size - 2], corners[corners.size - 1], point) <= 0
  require shields(corners + [point], done, is_eastward)
  claim shields(corners[..corners.size - 1] + [point], done, is_eastward)

  spec rest = corners[..corners.size - 1] + [point]
  spec all = corners + [point]
  spec n = corners.size
  prove precedes(all[n - 2], all[n - 1], is_eastward) and precedes(all[n - 1], all[n], is_eastward)
  prove every a: Point {
    every b: Point {
      if runs_along(a, b, is_eastward) and are_left_of(rest, a, b) { are_left_of(all, a, b) }
    }
  } by {
    dent_is_shielded(rest[n - 2], corners[n - 1], rest[n - 1], a, b, is_eastward)
  }
}

proof fn adding_a_point(corners: [Point], sorted: [Point], at: Int, is_eastward: Bool) {
  require 0 <= at < sorted.size, shields(corners, sorted[..at], is_eastward)
  claim shields(corners + [sorted[at]], sorted[..at + 1], is_eastward)
}

spec fn is_chain(corners: [Point], points: [Point], is_eastward: Bool) -> Bool {
  is_sorted(corners, is_eastward) and every corner in corners { points.has(corner) }
}

spec fn is_half_of(corners: [Point], sorted: [Point], is_eastward: Bool) -> Bool {
  corners.size >= 2
    and sorted.size >= 2
    and corners[0] == sorted[0]
    and corners[corners.size - 1] == sorted[sorted.size - 1]
    and is_chain(corners, sorted, is_eastward)
    and shields(corners, sorted, is_eastward)
}

proof fn halves_join(sorted: [Point], south: [Point], north: [Point]) {
  require is_half_of(south, sorted, true), is_half_of(north, sorted.reversed(), false)

  spec outline = south[..south.size - 1] + north[..north.size - 1]
  claim every corner in outline { sorted.has(corner) }
  claim every point in sorted { is_among(outline, point) }

  prove outline[south.size - 1] == south[south.size - 1] and outline[0] == north[north.size - 1]
  prove every i, corner in south { outline[i] == corner }
  prove every i in 0..north.size - 1 { outline[south.size - 1 + i] == north[i] }
  prove every a: Point {
    every b: Point {
      if are_left_of(outline, a, b) { are_left_of(sorted, a, b) }
    }
  } by {
    prove are_left_of(south, a, b) and are_left_of(north, a, b)
  }
}
