// Clouds that are drawn with their middles at these places.
fn drawn_at(middles: [Vec2]) -> List<Cloud> {
  List.filled_by(middles.size, k => Cloud { at: middles[k] + vec2(0, 9), seed: F32(k) })
}

test "a press on two clouds takes the one whose middle is nearer" (seconds: u8, is_wet: Bool) {
  overhead = drawn_at([vec2(50, 30), vec2(53, 30)])
  taken = [vec2(51, 30), vec2(52, 30)].map(
    place => cloud_at(overhead, place, F32(seconds), if is_wet { 1 } else { 0 })
  )
  expect taken == [0, 1]
}

test "a press on a cloud's tip takes it, though another's middle is nearer" (seconds: u8) {
  overhead = drawn_at([vec2(55.5, 26.5), vec2(50, 30)])
  expect cloud_at(overhead, vec2(55.5, 30), F32(seconds), 1) == 1
}

test "a cloud isn't pressed by its rain, or once it has faded away" {
  expect cloud_at(drawn_at([vec2(50, 30)]), vec2(50, 39), 0, 1) is none
  expect cloud_at(drawn_at([vec2(-5, 30)]), vec2(-5, 30), 0, 1) == 0
  expect cloud_at(drawn_at([vec2(-14, 30)]), vec2(-14, 30), 0, 1) is none
}
