// The outline around a range, which biologists call the minimum convex polygon. It's worked out in
// whole meters, so that which side of a line a point is on is never a matter of rounding.

// Meters east and north of the middle of the track.
pub data Point { x: Int, y: Int }

// The corners of the smallest convex shape that holds every point, going counterclockwise.
pub fn outline_of(points: [Point]) -> List<Point> {
  sorted = points.sorted_by(point => (point.x, point.y))
  if sorted.size < 2 { return sorted }
  half_outline(sorted) + half_outline(sorted.reversed())
}

// This is Andrew's monotone chain. The last corner is left for the other half to begin with.
fn half_outline(sorted: [Point]) -> List<Point> {
  var corners = List<Point>()
  for point in sorted {
    while corners.size >= 2
        and turn(corners[corners.size - 2], corners[corners.size - 1], point) <= 0 {
      _ = corners.pop()
    }

    corners.push(point)
  }

  _ = corners.pop()
  corners
}

// Twice the triangle's area, which is positive if going from a to b to c turns left.
fn turn(a: Point, b: Point, c: Point) -> Int {
  (b.x - a.x) * (c.y - a.y) - (b.y - a.y) * (c.x - a.x)
}

// In square kilometers.
pub fn area_of(outline: [Point]) -> F64 {
  var doubled = 0
  for i in 2..outline.size { doubled += turn(outline[0], outline[i - 1], outline[i]) }
  F64(doubled) / 2_000_000.0
}

pub fn stretched_to(outline: [Point], point: Point) -> List<Point> { outline_of(outline + [point]) }
