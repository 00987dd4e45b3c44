import ./outline { area_of, outline_of }

fn flat(pairs: [(F64, F64)]) -> List<Point> {
  flatten(pairs.map(((latitude, longitude)) => Place { latitude, longitude }))
}

// On a sphere, this box has R² × 0.1° in radians × (sin 60.1° − sin 60°), which is 61.73 km².
test "a box has its true area in either hemisphere, and across the date line" {
  (west, east) = each((10.0, 10.1), (179.95, -179.95))
  (near, far) = each((60.0, 60.1), (-60.0, -60.1))
  corners = flat([(near, west), (near, east), (far, east), (far, west)])
  expect area_of(outline_of(corners)).is_near(61.73, 0.02)
}

test "x grows to the east and y to the north" {
  points = flat([(0.0, 10.0), (0.0, 10.01), (0.02, 10.0)])
  expect points.map(point => (point.x, point.y)) == [(0, 0), (1112, 0), (0, 2224)]
}

test "the poles and the far side of the globe still fit on it" {
  points = flat([
    (10.0, 20.0), (10.0, 20.0), (10.0, 20.0), (-10.0, -160.0), (90.0, 20.0), (-90.0, 20.0),
    (10.0, 150.0),
  ])
  expect 0.0 < area_of(outline_of(points)) < 510_100_000.0
}
