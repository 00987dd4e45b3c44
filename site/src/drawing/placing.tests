const canvas = Canvas { width: 400.0, height: 300.0 }

test "a caption goes to the blank side of its fix" {
  var paper = Paper(canvas)
  for y in 0..300 by 10 {
    paper.ink(Pixel { x: 195.0, y: F64(y) }, Pixel { x: 400.0, y: F64(y) })
  }

  spot = paper.place(Pixel { x: 200.0, y: 150.0 }, 100.0, 30.0) else panic("there's room")
  expect spot.box.left + spot.box.width < 195.0
}

test "captions stay on the paper and off each other, however crowded the fixes" (
  anchors: [(u8, u8); 7],
) {
  var paper = Paper(canvas), boxes = List<Rect>()
  for (x, y) in anchors {
    spot = paper.place(Pixel { x: F64(x), y: F64(y) }, 130.0, 40.0) else continue
    expect 0.0 <= spot.box.left <= 270.0 and 0.0 <= spot.box.top <= 260.0
    expect boxes.all(
      other => (other.left - spot.box.left).abs() > 129.99
        or (other.top - spot.box.top).abs() > 39.99
    )
    boxes.push(spot.box)
  }

  expect not boxes.is_empty()
}
