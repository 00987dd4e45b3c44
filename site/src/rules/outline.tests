fn points_at(pairs: [(Int, Int)]) -> List<Point> { pairs.map(((x, y)) => Point { x, y }) }

test "a point inside or on an edge isn't a corner" {
  corners = points_at([(0, 0), (3000, 0), (3000, 2000), (0, 2000)])
  outline = outline_of(points_at([(1000, 1000), (1500, 0), (0, 0)]) + corners)
  expect outline == corners
  expect area_of(outline) == 6.0
  expect area_of(stretched_to(outline, Point { x: 7000, y: 1000 })) == 10.0
}

test "too few points, or points in a line, enclose nothing" {
  line = points_at([(0, 0), (0, 0), (5, 5), (9, 9)])
  expect area_of(outline_of(line[..each(0..5)])) == 0.0
}

type Small = Int where 0 <= it <= 6

test "the outline is made of the points, and has none of them outside" (
  pairs: List<(Small, Small)>,
) {
  points = pairs.map(((x, y)) => Point { x, y })
  outline = outline_of(points)
  expect outline.is_empty() == points.is_empty()
  for i, from in outline {
    to = outline[(i + 1) % outline.size]
    expect points.has(from)
    expect from != to or points.all(point => point == from)
    expect points.all(
      point => (to.x - from.x) * (point.y - from.y) >= (to.y - from.y) * (point.x - from.x)
    )
  }
}
