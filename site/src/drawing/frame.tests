const canvas = Canvas { width: 1000.0, height: 500.0 }
const range: List<Point> = [Point { x: 0, y: 0 }, Point { x: 8600, y: 1000 }]

test "the track is centered at one scale, with north up" {
  frame = frame_for(range, range, canvas)
  expect range.map(point => frame.pixel(point).written()) == ["70.00 300.00", "930.00 200.00"]
}

test "the frame holds still when a near fix is excluded, and closes in when a far one is" {
  (near, far) = (range + [Point { x: 20_000, y: 0 }], range + [Point { x: 900_000, y: 0 }])
  expect frame_for(near, range, canvas) == frame_for(near, near, canvas)
  expect frame_for(far, range, canvas) == frame_for(range, range, canvas)
}

expect [130.0, 2400.0, 9999.0].map(it => round_length(it)) == [100.0, 2000.0, 5000.0]
