// The shapes that an outline passes through as it tightens or slackens.
import ../rules/outline { Point, outline_of }

const directions = 120

// At a share of 0 it's `from`, and at 1 it's `to`. The corner that's farthest in each direction
// slides to the new one that is, so corners that both outlines have stay where they are.
pub fn partway(from: [Point], to: [Point], share: F64) -> List<Point> {
  var corners = List<Point>()
  for direction in 0..directions {
    angle = (360.0 * F64(direction) / F64(directions)).to_radians()
    (some(a), some(b)) = (farthest(from, angle), farthest(to, angle)) else return to
    corners.push(Point { x: between(a.x, b.x, share), y: between(a.y, b.y, share) })
  }

  outline_of(corners)
}

fn farthest(outline: [Point], angle: F64) -> Point? {
  (east, north) = (angle.cos(), angle.sin())
  outline.max_by(corner => F64(corner.x) * east + F64(corner.y) * north)
}

fn between(from: Int, to: Int, share: F64) -> Int {
  from + (F64(to - from) * share).to_int_clamped()
}
