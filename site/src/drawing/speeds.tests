import ../rules/walks { hourly, timed }

test "a repeated time has no speed" {
  speeds = stroke_speeds(timed([(0, 0.0), (2, 3.0), (2, 4.0), (3, 10.0)]))
  expect speeds.map(speed => speed.to_fixed(1)) == ["1.5", "6.0"]
}

test "one fast step still shows in a long track" {
  speeds = stroke_speeds(hourly(List.filled_by(1000, i => if i < 502 { 0 } else { 40 })))
  expect speeds.size <= most_strokes
  expect speeds.count(speed => speed.is_near(40.0, 0.01)) == 1
}
