import ./walks { fix_at }

fn at(latitude: F64, longitude: F64) -> Fix {
  Fix { ..fix_at(1, 0.0, 0.0), place: Place { latitude, longitude } }
}

test "a degree of longitude shrinks with latitude, and the date line is no wall" {
  expect meters_between(at(60.0, 10.0), at(61.0, 10.0)).is_near(111_195.0, 1.0)
  expect meters_between(at(60.0, 10.0), at(60.0, 11.0)).is_near(55_597.0, 1.0)
  expect meters_between(at(0.0, 179.5), at(0.0, -179.5)).is_near(111_195.0, 1.0)
}

test "a step is too fast just above the top speed" {
  (a, b) = (fix_at(1, 0.0, 0.0), fix_at(2, 2.0, 6.0, north_km: 8.0))
  expect speed_between(a, b).is_near(5.0, 0.001)
  expect is_too_fast(a, b, 4.99) and not is_too_fast(a, b, 5.01)
}

test "a receiver's jitter isn't a sprint" {
  expect not is_too_fast(fix_at(1, 0.0, 0.0), fix_at(2, 0.001, 0.049), 4.0)
  expect is_too_fast(fix_at(1, 0.0, 0.0), fix_at(2, 0.001, 0.051), 4.0)
}

test "a step that takes under a millisecond still has a speed" {
  (first, far) = (fix_at(1, 0.0, 0.0), fix_at(2, 0.0, 1.0))
  expect speed_between(first, Fix { ..far, time: far.time + 360us }).is_near(1e7, 1.0)
}
