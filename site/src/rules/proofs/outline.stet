// Why the monotone chain leaves no point outside. The southern half is walked eastward and the
// northern half westward, so each lemma takes the direction as `is_eastward`.
part of outline

spec fn precedes(a: Point, b: Point, is_eastward: Bool) -> Bool {
  if is_eastward {
    a.x < b.x or (a.x == b.x and a.y <= b.y)
  } else {
    a.x > b.x or (a.x == b.x and a.y >= b.y)
  }
}

spec fn is_sorted(points: [Point], is_eastward: Bool) -> Bool {
  every later in 0..points.size {
    every earlier in 0..later { precedes(points[earlier], points[later], is_eastward) }
  }
}

spec fn runs_along(a: Point, b: Point, is_eastward: Bool) -> Bool {
  if is_eastward { a.x <= b.x } else { a.x >= b.x }
}

// A line that runs this way can't cut off a point without cutting off a corner.
spec fn shields(corners: [Point], points: [Point], is_eastward: Bool) -> Bool {
  opaque

  every a: Point {
    every b: Point {
      if runs_along(a, b, is_eastward) and are_left_of(corners, a, b) { are_left_of(points, a, b) }
    }
  }
}

// If the way through `middle` doesn't turn left, a line that spares both ends spares `middle` too.
proof fn dent_is_shielded(
  first: Point,
  middle: Point,
  last: Point,
  a: Point,
  b: Point,
  is_eastward: Bool,
) {
  require precedes(first, middle, is_eastward), precedes(middle, last, is_eastward)
  require side(first, middle, last) <= 0, runs_along(a, b, is_eastward)
  require side(a, b, first) >= 0, side(a, b, last) >= 0
  claim side(a, b, middle) >= 0

  // How far `middle` is from the line is a blend of how far the ends are, plus the dent's depth.
  if first.x != last.x {
    prove side(a, b, middle) * (last.x - first.x)
      == side(a, b, first) * (last.x - middle.x)
        + side(a, b, last) * (middle.x - first.x)
        - side(first, middle, last) * (b.x - a.x)
  }
}

proof fn dropping_a_dent(corners: [Point], point: Point, done: [Point], is_eastward: Bool) {
  require corners.size >= 2, is_sorted(corners + [point], is_eastward)
  require side(corners[corners.size - 2], corners[corners.size - 1], point) <= 0
  require shields(corners + [point], done, is_eastward)
  claim shields(corners[..corners.size - 1] + [point], done, is_eastward)

  spec rest = corners[..corners.size - 1] + [point]
  spec all = corners + [point]
  spec n = corners.size
  prove every a: Point {
    every b: Point {
      if runs_along(a, b, is_eastward) and are_left_of(rest, a, b) { are_left_of(all, a, b) }
    }
  } by {
    dent_is_shielded(rest[n - 2], corners[n - 1], rest[n - 1], a, b, is_eastward)
  }
}

spec fn turns_left(corners: [Point]) -> Bool {
  every i in 2..corners.size { side(corners[i - 2], corners[i - 1], corners[i]) > 0 }
}

// This is positive if the way from c to d points to the left of the way from a to b.
spec fn veer(a: Point, b: Point, c: Point, d: Point) -> Int {
  opaque

  (b.x - a.x) * (d.y - c.y) - (b.y - a.y) * (d.x - c.x)
}

// Steps that all run one way can't go full circle, so two left turns add up to a left turn.
proof fn left_turns_add_up(a: Point, b: Point, c: Point, d: Point, e: Point, is_eastward: Bool) {
  require precedes(a, b, is_eastward), precedes(c, d, is_eastward), precedes(d, e, is_eastward)
  require veer(a, b, c, d) > 0, side(c, d, e) > 0
  claim veer(a, b, d, e) > 0

  prove veer(a, b, d, e) * (d.x - c.x)
    == veer(a, b, c, d) * (e.x - d.x) + side(c, d, e) * (b.x - a.x)
}

proof fn later_edge_veers_left(corners: [Point], edge: Int, later: Int, is_eastward: Bool) {
  require is_sorted(corners, is_eastward), turns_left(corners), 0 <= edge < later < corners.size - 1
  decreases later
  claim veer(corners[edge], corners[edge + 1], corners[later], corners[later + 1]) > 0

  if later > edge + 1 {
    later_edge_veers_left(corners, edge, later - 1, is_eastward)
    left_turns_add_up(
      corners[edge],
      corners[edge + 1],
      corners[later - 1],
      corners[later],
      corners[later + 1],
      is_eastward,
    )
  }
}

// Each step away from an edge, in either direction, leads farther to its left.
proof fn corner_is_left_of_edge(corners: [Point], edge: Int, at: Int, is_eastward: Bool) {
  require is_sorted(corners, is_eastward), turns_left(corners)
  require 0 <= edge < corners.size - 1, 0 <= at < corners.size
  decreases (at - edge).abs()

  spec a = corners[edge]
  spec b = corners[edge + 1]
  claim side(a, b, corners[at]) >= 0

  if at > edge + 1 {
    corner_is_left_of_edge(corners, edge, at - 1, is_eastward)
    later_edge_veers_left(corners, edge, at - 1, is_eastward)
  } else if at < edge {
    corner_is_left_of_edge(corners, edge, at + 1, is_eastward)
    later_edge_veers_left(corners, at, edge, is_eastward)
  }
}

proof fn edges_spare_all(corners: [Point], sorted: [Point], is_eastward: Bool) {
  require is_half_of(corners, sorted, is_eastward)
  claim every edge in 0..corners.size - 1 { are_left_of(sorted, corners[edge], corners[edge + 1]) }

  prove every edge in 0..corners.size - 1 {
    every at in 0..corners.size { side(corners[edge], corners[edge + 1], corners[at]) >= 0 }
  } by {
    corner_is_left_of_edge(corners, edge, at, is_eastward)
  }
}

spec fn is_chain(corners: [Point], points: [Point], is_eastward: Bool) -> Bool {
  is_sorted(corners, is_eastward)
    and turns_left(corners)
    and every corner in corners { points.has(corner) }
}

spec fn is_half_of(corners: [Point], sorted: [Point], is_eastward: Bool) -> Bool {
  corners.size >= 2
    and sorted.size >= 2
    and corners[0] == sorted[0]
    and corners[corners.size - 1] == sorted[sorted.size - 1]
    and is_chain(corners, sorted, is_eastward)
    and shields(corners, sorted, is_eastward)
}

proof fn halves_join(sorted: [Point], south: [Point], north: [Point]) {
  require is_half_of(south, sorted, true), is_half_of(north, sorted.reversed(), false)

  spec outline = south[..south.size - 1] + north[..north.size - 1]
  claim every corner in outline { sorted.has(corner) }
  claim every point in sorted { holds(outline, point) }

  edges_spare_all(south, sorted, true)
  edges_spare_all(north, sorted.reversed(), false)
  prove every i, corner in outline { are_left_of(sorted, corner, corner_after(outline, i)) }

  prove every a: Point {
    every b: Point {
      if are_left_of(outline, a, b) { are_left_of(sorted, a, b) }
    }
  } by {
    prove are_left_of(south, a, b) and are_left_of(north, a, b)
  }
}
