test "the whole map fits in the middle of a wide canvas" {
  expect Camera(vec2(1600, 640)).shown() == Camera2d { top_left: vec2(-40, 0), size: vec2(200, 80) }
}

test "zooming keeps the place under the pointer, and panning stops at the edge" {
  var camera = Camera(vec2(960, 640))
  camera.follow(Motion { x: 240.0, y: 160.0, scale: 2.0 })
  expect camera.place_at(240.0, 160.0) == vec2(30, 20)
  camera.follow(Motion { x: 0.0, y: 0.0, dx: 9000.0, dy: -9000.0 })
  expect camera.shown() == Camera2d { top_left: vec2(0, 40), size: vec2(60, 40) }
}

test "any place on the map can be brought into view, at any zoom" (x: u8, y: u8, zoom: u8) {
  var camera = Camera(vec2(700, 500))
  camera.follow(Motion { x: 350.0, y: 250.0, scale: 1.0 + F64(zoom) / 64.0 })
  place = vec2(F32(x) * columns / 255, F32(y) * rows / 255)
  camera.bring_into_view(place)
  at = camera.percent_at(place)
  expect -0.01 < at.x < 100.01 and -0.01 < at.y < 100.01
}
