test "a wild corner slides home while the others hold still" {
  range: List<Point> = [Point { x: 0, y: 0 }, Point { x: 100, y: 50 }, Point { x: 0, y: 100 }]
  stretched: List<Point> = [range[0], Point { x: 500, y: 50 }, range[2]]
  halfway = partway(stretched, range, 0.5)
  expect halfway.has(range[0]) and halfway.has(range[2])
  expect halfway.map(corner => corner.x).max() == 300
  expect partway(stretched, range, 0.0) == stretched and partway(stretched, range, 1.0) == range
}
