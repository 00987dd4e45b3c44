// The outline around a range, which biologists call the minimum convex polygon. It's worked out in
// whole meters, so that which side of a line a point is on is never a matter of rounding.
part proofs/outline

// Meters east and north of the middle of the track.
pub data Point { x: Int, y: Int }

// This is positive if the point is to the left of the line from a to b, and 0 if it's on it. It's
// kept apart from the code's `turn`, so that a slip there can't change the claims too.
spec fn side(a: Point, b: Point, point: Point) -> Int {
  opaque

  (b.x - a.x) * (point.y - a.y) - (b.y - a.y) * (point.x - a.x)
}

spec fn are_left_of(points: [Point], a: Point, b: Point) -> Bool {
  every point in points { side(a, b, point) >= 0 }
}

// No straight line has the point on one side and all of the corners on the other.
spec fn is_among(corners: [Point], point: Point) -> Bool {
  every a: Point {
    every b: Point {
      if are_left_of(corners, a, b) { side(a, b, point) >= 0 }
    }
  }
}

// The point is inside the outline as it's drawn, or on it. Edges alone wouldn't say that of an
// outline that has shrunk to a line or a dot.
pub spec fn holds(outline: [Point], point: Point) -> Bool {
  opaque

  is_among(outline, point)
    and every i, corner in outline { side(corner, corner_after(outline, i), point) >= 0 }
}

pub spec fn is_within(inner: [Point], outer: [Point]) -> Bool {
  every point: Point {
    if holds(inner, point) { holds(outer, point) }
  }
}

spec fn corner_after(outline: [Point], i: Int) -> Point {
  require 0 <= i < outline.size

  if i + 1 < outline.size { outline[i + 1] } else { outline[0] }
}

// The corners of the smallest convex shape that holds every point, going counterclockwise.
pub fn outline_of(points: [Point]) -> List<Point> {
  claim every corner in result { points.has(corner) }
  claim every point in points { holds(result, point) }

  sorted = points.sorted_by(point => (point.x, point.y))
  if sorted.size < 2 { return sorted }
  south = half_outline(sorted, proof_only(true))
  north = half_outline(sorted.reversed(), proof_only(false))
  proof halves_join(sorted, south, north)

  // Each half ends where the other begins.
  south[..south.size - 1] + north[..north.size - 1]
}

// An outline that holds another's corners holds all of the ground inside that one.
pub proof fn holds_all_within(outer: [Point], inner: [Point]) {
  require every corner in inner { holds(outer, corner) }
  claim is_within(inner, outer)

  prove every i, corner in outer { are_left_of(inner, corner, corner_after(outer, i)) }
  prove every a: Point {
    every b: Point {
      if are_left_of(outer, a, b) { are_left_of(inner, a, b) }
    }
  }
}

// This is Andrew's monotone chain.
fn half_outline(sorted: [Point], is_eastward: ProofOnly<Bool>) -> List<Point> {
  proved require is_sorted(sorted, is_eastward), sorted.size >= 2
  claim is_half_of(result, sorted, is_eastward)

  var corners = List<Point>()
  for at, point in sorted {
    invariant corners.size >= min(at, 2)
    invariant at == 0 or (corners[0] == sorted[0] and corners[corners.size - 1] == sorted[at - 1])
    invariant is_chain(corners, sorted[..at], is_eastward)

    // Dropping a corner never leaves an earlier point outside the chain.
    invariant shields(corners, sorted[..at], is_eastward)

    while corners.size >= 2
        and turn(corners[corners.size - 2], corners[corners.size - 1], point) <= 0 {
      invariant is_chain(corners, sorted[..at], is_eastward)

      proof dropping_a_dent(corners, point, sorted[..at + 1], is_eastward)
      _ = corners.pop()
    }

    corners.push(point)
  }

  corners
}

// Twice the triangle's area, which is positive if going from a to b to c turns left.
fn turn(a: Point, b: Point, c: Point) -> Int {
  (b.x - a.x) * (c.y - a.y) - (b.y - a.y) * (c.x - a.x)
}

// In square kilometers.
pub fn area_of(outline: [Point]) -> F64 {
  var doubled = 0
  for i in 2..outline.size { doubled += turn(outline[0], outline[i - 1], outline[i]) }
  F64(doubled) / 2_000_000.0
}

pub fn stretched_to(outline: [Point], point: Point) -> List<Point> { outline_of(outline + [point]) }
